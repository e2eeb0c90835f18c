#!/usr/bin/env python3
"""Runs and times large catch-ups."""
import os
import time

from support.database import connect
from support.large import LargeProject
from support.register import serve
from support.team import ids_of

LONGEST = {"subject": "📐" * 200, "note": "📐" * 2000}


def check_catch_up(project, expected):
    """`expected` has the revisions and the people of each transmittal."""
    dee = project.drafter
    last = dee.get("/transmittals?limit=1")["items"][0]["number"]
    start = time.monotonic()
    reply = dee.post("/distribution/catch-ups", LONGEST, key="k")
    print(f"{time.monotonic() - start:6.2f} s  {project.name}")

    assert len(reply["transmittals"]) == len(expected)
    for at, (cover, (revisions, people)) in enumerate(zip(reply["transmittals"], expected)):
        issued = dee.get(f"/transmittals/{cover['id']}")
        assert issued["number"] == last + 1 + at
        assert sorted(item["revision_id"] for item in issued["items"]) == sorted(revisions)
        assert [person["id"] for person in issued["recipients"]] == ids_of(people)

    assert dee.post("/distribution/catch-ups", LONGEST, key="k") == reply
    assert dee.get("/distribution?state=unsent")["items"] == []


def each_needs_a_different_fifty():
    """Everyone has had every sheet. The reply is over 1 MiB, and a retry still has to get it."""
    name = "200 people each need a different 50 of 1,000"
    project = LargeProject(server, database, name, 1000, 200)
    people = project.recipients
    project.revise_every_sheet()
    project.drafter.issue(project.current_revisions(), people)
    project.revise_every_sheet()

    # Each block of five sheets goes to all but ten people.
    current = project.current_revisions()
    needs = {person: [] for person in people}
    for block in range(200):
        revisions, left_out = current[block::200], (people * 2)[block : block + 10]
        project.drafter.issue(revisions, [person for person in people if person not in left_out])
        for person in left_out:
            needs[person] += revisions
    check_catch_up(project, [(needs[person], [person]) for person in people])


def one_past_both_limits():
    project = LargeProject(server, database, "201 people need the same 1,001", 1001, 201)

    def revise_and_cut():
        project.revise_every_sheet()
        current = project.current_revisions()
        return [
            (revisions, people)
            for people in [project.recipients[:200], project.recipients[200:]]
            for revisions in [current[:1000], current[1000:]]
        ]

    for revisions, people in revise_and_cut():
        project.drafter.issue(revisions, people)
    check_catch_up(project, revise_and_cut())


with connect() as database, serve(int(os.environ["PORT"])) as server:
    each_needs_a_different_fifty()
    one_past_both_limits()
