#!/usr/bin/env python3
"""Many small projects mustn't make a large one's transmittal, stop or catch-up slow.

Each may take three times the work that it does with none. That's counted in the rows and pages that
Postgres reads, which doesn't depend on the machine.
"""
import os

from support.database import connect
from support.large import LargeProject, add_tiny_projects, gather_statistics, new_office
from support.team import new_transmittal

PORT = int(os.environ["PORT"])


def add_large_project(server, sheets):
    project = LargeProject(server, database, "Bridge", sheets, 20)
    for _ in range(3):
        project.revise_every_sheet()
        project.issue_every_sheet(10, project.recipients)
    project.revise_every_sheet()
    return project


def post(project, path, body):
    """Returns the reply. The first such request to a project of its size sets the usual work."""
    reply, cost = project.measure(project.drafter.post, path, body)
    line = f"{cost.seconds:6.2f} s  {cost.work:11,} rows and pages  {project.server.schema}  {path}"
    print(line)
    assert 0 < cost.work <= 3 * usual.setdefault((project.sheets, path), cost.work), line
    return reply


def catch_up(project, choices):
    """Returns how many sheets and people each transmittal has."""
    reply = post(project, "/distribution/catch-ups", {"subject": "Plans", **choices})
    counts = "select item_count, recipient_count from transmittal where id = "
    return [database.run(counts + str(cover["id"])) for cover in reply["transmittals"]]


def with_fresh_statistics():
    with new_office(database, PORT, "fresh") as server:
        project = add_large_project(server, 5000)
    current = project.current_revisions()[:1000]
    people = iter(project.recipients)

    for more in [0, 1000, 19_000]:
        add_tiny_projects(database, more)
        gather_statistics(database)
        post(project, "/transmittals", new_transmittal(current, [next(people)]))
        stop = post(project, "/distribution/stops", {"recipient_id": next(people).id})
        assert stop == {"stopped": 5000}
        assert catch_up(project, {"recipient_ids": [next(people).id]}) == ["1000|1"] * 5


def with_statistics_from_before_it(count):
    with new_office(database, PORT, f"after_{count}") as server:
        if count:
            add_tiny_projects(database, count)
            gather_statistics(database)
        project = add_large_project(server, 1000)

    stop = post(project, "/distribution/stops", {"recipient_id": project.rae.id})
    assert stop == {"stopped": 1000}
    assert catch_up(project, {}) == ["1000|19"]


with connect() as database:
    usual = {}
    with_statistics_from_before_it(0)
    with_statistics_from_before_it(300)
    with_fresh_statistics()
