#!/usr/bin/env python3
"""Runs and times large catch-ups."""
import os
import time

from support.database import connect
from support.large import Project
from support.register import serve

LONGEST = {"subject": "📐" * 200, "note": "📐" * 2000}


def call(project, method, path, body=None, key=None):
    return server.call(project.tokens[project.drafter], method, project.path + path, body, key)


def current_revisions(project):
    """In order of their sheets' ids."""
    found = database.run(f"""
        select id from revision where project_id = {project.id} and sequence = {project.sequence}
        order by sheet_id""")
    return [int(each) for each in found.split()]


def issue(project, revisions, people):
    body = {"subject": "Plans", "revision_ids": revisions, "recipient_ids": people}
    call(project, "POST", "/transmittals", body)


def check_catch_up(project, expected):
    """`expected` has the revisions and the people of each transmittal."""
    last = call(project, "GET", "/transmittals?limit=1")["items"][0]["number"]
    start = time.monotonic()
    reply = call(project, "POST", "/distribution/catch-ups", LONGEST, key="k")
    print(f"{time.monotonic() - start:6.2f} s  {project.name}")

    assert len(reply["transmittals"]) == len(expected)
    for at, (cover, (revisions, people)) in enumerate(zip(reply["transmittals"], expected)):
        issued = call(project, "GET", f"/transmittals/{cover['id']}")
        assert issued["number"] == last + 1 + at
        assert sorted(item["revision_id"] for item in issued["items"]) == sorted(revisions)
        assert [person["id"] for person in issued["recipients"]] == people

    assert call(project, "POST", "/distribution/catch-ups", LONGEST, key="k") == reply
    assert call(project, "GET", "/distribution?state=unsent")["items"] == []


def each_needs_a_different_fifty():
    """Everyone has had every sheet. The reply is over 1 MiB, and a retry still has to get it."""
    project = Project(server, database, "200 people each need a different 50 of 1,000", 1000, 200)
    project.revise_every_sheet()
    issue(project, current_revisions(project), project.people)
    project.revise_every_sheet()

    # Each block of five sheets goes to all but ten people.
    current = current_revisions(project)
    needs = {person: [] for person in project.people}
    for block in range(200):
        revisions, left_out = current[block::200], (project.people * 2)[block : block + 10]
        issue(project, revisions, [person for person in project.people if person not in left_out])
        for person in left_out:
            needs[person] += revisions
    check_catch_up(project, [(needs[person], [person]) for person in project.people])


def one_past_both_limits():
    project = Project(server, database, "201 people need the same 1,001", 1001, 201)

    def revise_and_cut():
        project.revise_every_sheet()
        current = current_revisions(project)
        return [
            (revisions, people)
            for people in [project.people[:200], project.people[200:]]
            for revisions in [current[:1000], current[1000:]]
        ]

    for revisions, people in revise_and_cut():
        issue(project, revisions, people)
    check_catch_up(project, revise_and_cut())


with connect() as database, serve(int(os.environ["PORT"])) as server:
    each_needs_a_different_fifty()
    one_past_both_limits()
