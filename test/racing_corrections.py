#!/usr/bin/env python3
"""Races two corrections and a new sheet for one number, on two copies of the server."""
import os
from concurrent.futures import ThreadPoolExecutor

from support.register import serve
from support.team import Team

port = int(os.environ["PORT"])
with serve(port) as one, serve(port + 1) as other, ThreadPoolExecutor(3) as pool:
    team = Team(one)
    dee, eli, fay = team.drafter, team.hire("drafter"), team.hire("drafter")
    deck, piers = (dee.add_sheet(number) for number in "DP")

    for turn in range(100):
        body = {"number": f"S-{turn}", "title": f"Plan {turn}"}
        requests = [
            (dee.send, "PATCH", f"/sheets/{deck}", body),
            (eli.through(other).send, "PATCH", f"/sheets/{piers}", body),
            (fay.through([one, other][turn % 2]).send, "POST", "/sheets", body),
        ]
        racers = [pool.submit(*requests[(turn + at) % 3]) for at in range(3)]
        *losers, (status, winner) = sorted(
            (racer.result() for racer in racers), key=lambda result: -result[0])
        assert [(status, reply.get("code")) for status, reply in losers] == [
            (409, "number_taken")] * 2, losers
        assert status == (200 if winner["id"] in [deck, piers] else 201), winner

        sheets = dee.get("/sheets")["items"]
        for field in body:
            assert [sheet for sheet in sheets if sheet[field] == body[field]] == [winner], sheets
