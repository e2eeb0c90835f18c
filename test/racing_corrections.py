#!/usr/bin/env python3
"""Races two corrections and a new sheet for one number, on two copies of the server."""
import os
from concurrent.futures import ThreadPoolExecutor

from support.register import serve

port = int(os.environ["PORT"])
with serve(port) as one, serve(port + 1) as other, ThreadPoolExecutor(3) as pool:
    project = one.add_project("Bridge")
    dee, eli, fay = (one.add_member(project, name, "drafter")[1] for name in ["Dee", "Eli", "Fay"])
    path = f"{project}/sheets"
    deck, piers = (one.call(dee, "POST", path, {"number": n, "title": n})["id"] for n in "DP")

    for turn in range(100):
        body = {"number": f"S-{turn}", "title": f"Plan {turn}"}
        requests = [
            (one.send, dee, "PATCH", f"{path}/{deck}", body),
            (other.send, eli, "PATCH", f"{path}/{piers}", body),
            ([one, other][turn % 2].send, fay, "POST", path, body),
        ]
        racers = [pool.submit(*requests[(turn + at) % 3]) for at in range(3)]
        *losers, (status, winner) = sorted(
            (racer.result() for racer in racers), key=lambda result: -result[0])
        assert [(status, reply.get("code")) for status, reply in losers] == [
            (409, "number_taken")] * 2, losers
        assert status == (200 if winner["id"] in [deck, piers] else 201), winner

        sheets = one.call(dee, "GET", path)["items"]
        for field in body:
            assert [sheet for sheet in sheets if sheet[field] == body[field]] == [winner], sheets
