#!/usr/bin/env python3
"""Races catch-ups on two copies of the server against each other, an approval and a stop."""
import os
from concurrent.futures import ThreadPoolExecutor
from datetime import datetime

from support.register import serve

port = int(os.environ["PORT"])
with serve(port) as one, serve(port + 1) as other, ThreadPoolExecutor(4) as pool:
    project = one.add_project("Bridge")
    _, drafter = one.add_member(project, "Dee", "drafter")
    _, checker = one.add_member(project, "Cho", "checker")
    rae, sam = (one.add_member(project, name, "recipient")[0] for name in ["Rae", "Sam"])

    def post(path, body, token=drafter, server=one):
        return server.call(token, "POST", project + path, body)

    def register(sheet, label):
        body = {"label": label, "file_location": "deck.pdf", "file_sha256": "0" * 64}
        return post(f"/sheets/{sheet}/revisions", body)["id"]

    def approve(revision):
        return post(f"/revisions/{revision}/check", {"verdict": "approved"}, checker)

    def catch_up(server):
        return post("/distribution/catch-ups", {"subject": "Deck"}, server=server)["transmittals"]

    for turn in range(50):
        sheet = post("/sheets", {"number": f"S-{turn}", "title": "Deck"})["id"]
        a, b, c = (register(sheet, label) for label in "ABC")
        approve(a)
        post("/transmittals", {"subject": "Deck", "revision_ids": [a], "recipient_ids": [rae, sam]})
        approve(b)

        first = pool.submit(catch_up, one)
        approval = pool.submit(approve, c)
        stop = pool.submit(post, "/distribution/stops", {"recipient_id": sam}, server=other)
        second = pool.submit(catch_up, other)
        superseded_at = datetime.fromisoformat(approval.result()["checked_at"])
        assert stop.result() == {"stopped": 1}

        to_rae = []
        for cover in first.result() + second.result() + catch_up(one):
            issued = one.call(drafter, "GET", f"{project}/transmittals/{cover['id']}")
            [label] = [item["label"] for item in issued["items"]]
            assert label == "C" or datetime.fromisoformat(cover["issued_at"]) <= superseded_at
            to_rae += [label for person in issued["recipients"] if person["id"] == rae]
        assert sorted(to_rae) in (["C"], ["B", "C"]), to_rae

        # A catch-up that missed the stop, and was saved after it, would have ended it.
        lines = one.call(drafter, "GET", f"{project}/distribution?sheet_id={sheet}")["items"]
        assert [line["state"] for line in lines] == ["unacknowledged", "stopped"], lines
