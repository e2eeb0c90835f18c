#!/usr/bin/env python3
"""Races approvals on one copy of the server against transmittals on another."""
import os
from concurrent.futures import ThreadPoolExecutor
from datetime import datetime

from support.register import serve
from support.team import Team

port = int(os.environ["PORT"])
with serve(port) as one, serve(port + 1) as other, ThreadPoolExecutor(5) as pool:
    team = Team(one)
    sheet = team.drafter.add_sheet("S-1")

    def issue(revision):
        return team.drafter.through(other).try_to_issue([revision], [team.rae])

    old = team.release(sheet, "R0")
    numbers, refused = [], 0
    for turn in range(1, 101):
        new = team.drafter.register(sheet, f"R{turn}")
        tries = [pool.submit(issue, old) for _ in range(2)]
        approval = pool.submit(team.checker.approve, new)
        tries += [pool.submit(issue, old) for _ in range(2)]
        superseded_at = datetime.fromisoformat(approval.result()["checked_at"])
        for status, reply in (each.result() for each in tries):
            if status == 201:
                assert datetime.fromisoformat(reply["issued_at"]) <= superseded_at, reply
                numbers.append(reply["number"])
            else:
                assert (status, reply.get("code")) == (409, "not_current"), (status, reply)
                refused += 1
        assert issue(old)[0] == 409
        old = new

    assert sorted(numbers) == list(range(1, len(numbers) + 1))
    print(f"{len(numbers)} went out before their approval, and {refused} were refused")
