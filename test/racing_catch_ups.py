#!/usr/bin/env python3
"""Races catch-ups on two copies of the server against each other, an approval and a stop."""
import os
from concurrent.futures import ThreadPoolExecutor
from datetime import datetime

from support.register import serve
from support.team import Team

port = int(os.environ["PORT"])
with serve(port) as one, serve(port + 1) as other, ThreadPoolExecutor(4) as pool:
    team = Team(one, recipients=2)
    dee, cho, (rae, sam) = team.drafter, team.checker, team.recipients

    def catch_up(server):
        reply = dee.through(server).post("/distribution/catch-ups", {"subject": "Deck"})
        return reply["transmittals"]

    for turn in range(50):
        sheet = dee.add_sheet(f"S-{turn}")
        a, b, c = (dee.register(sheet, label) for label in "ABC")
        cho.approve(a)
        dee.issue([a], [rae, sam])
        cho.approve(b)

        first = pool.submit(catch_up, one)
        approval = pool.submit(cho.approve, c)
        stop = pool.submit(dee.through(other).post, "/distribution/stops", {"recipient_id": sam.id})
        second = pool.submit(catch_up, other)
        superseded_at = datetime.fromisoformat(approval.result()["checked_at"])
        assert stop.result() == {"stopped": 1}

        to_rae = []
        for cover in first.result() + second.result() + catch_up(one):
            issued = dee.get(f"/transmittals/{cover['id']}")
            [label] = [item["label"] for item in issued["items"]]
            assert label == "C" or datetime.fromisoformat(cover["issued_at"]) <= superseded_at
            to_rae += [label for person in issued["recipients"] if person["id"] == rae.id]
        assert sorted(to_rae) in (["C"], ["B", "C"]), to_rae

        # A catch-up that missed the stop, and was saved after it, would have ended it.
        lines = dee.get(f"/distribution?sheet_id={sheet}")["items"]
        assert [line["state"] for line in lines] == ["unacknowledged", "stopped"], lines
