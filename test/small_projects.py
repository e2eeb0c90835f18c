#!/usr/bin/env python3
"""Many small projects mustn't make a large one's transmittal, stop or catch-up slow.

Each may take three times the work that it does with none. That's counted in the rows and pages that
Postgres reads, which doesn't depend on the machine.
"""
import os
import time

from support.database import connect
from support.large import Project, add_tiny_projects, gather_statistics, new_office, work_done
from support.register import serve

PORT = int(os.environ["PORT"])


def add_large_project(server, sheets):
    project = Project(server, database, "Bridge", sheets, 20)
    for _ in range(3):
        project.revise_every_sheet()
        project.issue_every_sheet(10, project.people)
    project.revise_every_sheet()
    return project


def post(schema, project, path, body):
    """Returns the reply, and keeps the work that it took."""
    before = work_done(database)
    with serve(PORT, schema) as server:
        start = time.monotonic()
        reply = server.call(project.tokens[project.drafter], "POST", project.path + path, body)
        seconds = time.monotonic() - start
    work = work_done(database) - before
    line = f"{seconds:6.2f} s  {work:11,} rows and pages  {schema}  {path}"
    print(line)
    assert 0 < work <= 3 * usual.setdefault((project.sheets, path), work), line
    return reply


def catch_up(schema, project, choices):
    """Returns how many sheets and people each transmittal has."""
    reply = post(schema, project, "/distribution/catch-ups", {"subject": "Plans", **choices})
    counts = "select item_count, recipient_count from transmittal where id = "
    return [database.run(counts + str(cover["id"])) for cover in reply["transmittals"]]


def with_fresh_statistics():
    with new_office(database, PORT, "fresh") as server:
        project = add_large_project(server, 5000)
    current = database.run("select id from revision where sequence = 4 order by id limit 1000")
    cover = {"subject": "Plans", "revision_ids": [int(each) for each in current.split()]}
    people = iter(project.people)

    for more in [0, 1000, 19_000]:
        add_tiny_projects(database, more)
        gather_statistics(database)
        post("fresh", project, "/transmittals", {**cover, "recipient_ids": [next(people)]})
        stop = post("fresh", project, "/distribution/stops", {"recipient_id": next(people)})
        assert stop == {"stopped": 5000}
        assert catch_up("fresh", project, {"recipient_ids": [next(people)]}) == ["1000|1"] * 5


def with_statistics_from_before_it(count):
    schema = f"after_{count}"
    with new_office(database, PORT, schema) as server:
        if count:
            add_tiny_projects(database, count)
            gather_statistics(database)
        project = add_large_project(server, 1000)

    stop = post(schema, project, "/distribution/stops", {"recipient_id": project.people[0]})
    assert stop == {"stopped": 1000}
    assert catch_up(schema, project, {}) == ["1000|19"]


with connect() as database:
    usual = {}
    with_statistics_from_before_it(0)
    with_statistics_from_before_it(300)
    with_fresh_statistics()
