#!/usr/bin/env python3
"""Sends the largest transmittal that the limits allow, with the longest text in every field."""
import os
import time
from concurrent.futures import ThreadPoolExecutor

from support.register import serve
from support.team import Team, ids_of

SHEETS, RECIPIENTS = 1000, 200
NAME, LONG = "📐" * 200, "📐" * 2000

with serve(int(os.environ["PORT"])) as server, ThreadPoolExecutor(4) as pool:
    def timed(member, method, path, body=None):
        start = time.monotonic()
        reply = member.call(method, path, body)
        print(f"{time.monotonic() - start:6.2f} s  {method} {path[:60]}")
        return reply

    team = Team(server, RECIPIENTS, NAME)
    manager, drafter, people = team.manager, team.drafter, team.recipients

    def release_with_long_text(sheet, label):
        revision = drafter.register(sheet, label, description=LONG, file_location=LONG)
        team.checker.approve(revision, comment=LONG)
        return revision

    sheets = list(pool.map(lambda number: drafter.add_sheet(f"{number:064}", NAME), range(SHEETS)))
    revisions = list(pool.map(lambda sheet: release_with_long_text(sheet, "A" * 16), sheets))
    ids = ids_of(people)
    body = {"subject": NAME, "note": LONG, "revision_ids": revisions, "recipient_ids": ids}
    for field in ["revision_ids", "recipient_ids"]:
        too_many = {**body, field: body[field] + [0]}
        status, reply = drafter.send("POST", "/transmittals", too_many)
        assert (status, reply["field"]) == (400, field), reply

    transmittal = timed(drafter, "POST", "/transmittals", body)["id"]
    issued = timed(manager, "GET", f"/transmittals/{transmittal}")
    assert [item["revision_id"] for item in issued["items"]] == revisions
    assert [person["id"] for person in issued["recipients"]] == ids

    for recipient in [people[0], people[-1]]:
        accepted = timed(recipient, "POST", f"/inbox/{transmittal}/acknowledgment")
        assert accepted["items"] == issued["items"]
    receipts = timed(manager, "GET", f"/transmittals/{transmittal}/acknowledgments")
    assert sum(person["acknowledged_at"] is not None for person in receipts["recipients"]) == 2
    assert len(timed(manager, "GET", "/sheets")["items"]) == 200
    assert timed(manager, "GET", "/pending-revisions")["items"] == []
    assert timed(manager, "GET", "/superseded-acknowledgments")["items"] == []

    list(pool.map(lambda sheet: release_with_long_text(sheet, "B"), sheets[:150]))
    first = timed(manager, "GET", "/superseded-acknowledgments")
    rest = timed(manager, "GET", f"/superseded-acknowledgments?after={first['next']}")
    lines = [(line["recipient_id"], line["sheet_id"]) for line in first["items"] + rest["items"]]
    assert lines == [(who, sheet) for who in [ids[0], ids[-1]] for sheet in sorted(sheets[:150])]

    assert len(timed(drafter, "GET", "/distribution")["items"]) == 200
    stop = {"recipient_id": ids[0], "sheet_ids": sheets}
    assert timed(drafter, "POST", "/distribution/stops", stop) == {"stopped": SHEETS}
    body = {"subject": NAME, "note": LONG, "recipient_ids": ids, "sheet_ids": sheets}
    [cover] = timed(drafter, "POST", "/distribution/catch-ups", body)["transmittals"]
    issued = timed(manager, "GET", f"/transmittals/{cover['id']}")
    assert len(issued["items"]) == 150
    assert [person["id"] for person in issued["recipients"]] == ids[1:]

    # Correcting every sheet reverses their order, but not in what has gone out.
    def correct(at):
        body = {"number": f"X{SHEETS - at:063}", "title": "📏" * 200}
        return drafter.call("PATCH", f"/sheets/{sheets[at]}", body)

    timed(drafter, "PATCH", f"/sheets/{sheets[0]}", {"number": "Z" * 64, "title": NAME})
    corrected = list(pool.map(correct, range(SHEETS)))
    assert timed(manager, "GET", "/sheets")["items"] == corrected[::-1][:200]
    assert timed(manager, "GET", f"/transmittals/{transmittal}")["items"] == accepted["items"]
