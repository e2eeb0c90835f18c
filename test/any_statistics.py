#!/usr/bin/env python3
"""Guards each of a project's routes against a bad plan, whatever Postgres knows of the project.

The work has to grow with the project's size, and not with its square. This counts the rows that
Postgres reads, which doesn't depend on the machine.
"""
import itertools
import os
import sys

sys.path.insert(0, os.path.join(os.path.dirname(__file__), "support"))
from database import connect
from large import (
    Project, add_tiny_projects, gather_statistics, rows_read, stop_gathering_statistics)
from register import serve

PORT, RECIPIENTS = int(os.environ["PORT"]), 5
FILE = {"file_location": "deck.pdf", "file_sha256": "0" * 64}
SHAPES = [
    # name, sheets, issues of each, packages in an issue, and later revisions that are unchecked
    ("whole sets", 1000, 2, 1, 0),
    ("small packages", 1000, 2, 200, 0),
    ("one long history", 1, 150, 1, 500),
]
names = (f"X{n}" for n in itertools.count())


def add_projects():
    with serve(PORT) as server:
        projects = [Project(server, database, *shape[:2], RECIPIENTS) for shape in SHAPES]
    for project, (_, _, issues, packages, unchecked) in zip(projects, SHAPES):
        for _ in range(issues):
            project.revise_every_sheet()
            project.issue_every_sheet(packages, project.people[1:])
        supersede_every_sheet(project, unchecked)
    return projects


def supersede_every_sheet(project, unchecked):
    project.revise_every_sheet()
    for _ in range(unchecked):
        project.revise_every_sheet(is_approved=False)


def call_distribution_routes(server, project):
    def call(method, path, body=None):
        drafter = project.tokens[project.drafter]
        return server.call(drafter, method, f"{project.path}/distribution{path}", body)

    sheet = call("GET", "")["items"][0]["sheet_id"]
    for query in ["state=stopped", f"sheet_id={sheet}", f"recipient_id={project.people[-1]}"]:
        call("GET", f"?{query}")
    call("POST", "/stops", {"recipient_id": project.people[0], "sheet_ids": [sheet]})
    call("POST", "/stops", {"recipient_id": project.people[1]})
    assert call("POST", "/catch-ups", {"subject": "Plans"})["transmittals"]


def call_other_routes(server, project, current):
    def call(token, method, path, body=None):
        return server.call(token, method, project.path + path, body)

    manager, recipient = project.manager, project.tokens[project.people[0]]
    drafter, checker = project.tokens[project.drafter], project.tokens[project.checker]
    sheet = call(manager, "GET", "/sheets")["items"][0]
    package = call(recipient, "GET", "/inbox")["items"][0]["id"]
    for path in [
        "/members",
        f"/sheets/{sheet['id']}",
        f"/sheets/{sheet['id']}/revisions",
        f"/revisions/{sheet['current_revision_id']}",
        "/pending-revisions",
        "/transmittals",
        f"/transmittals/{package}",
        f"/transmittals/{package}/acknowledgments",
        "/superseded-acknowledgments",
    ]:
        call(manager, "GET", path)
    call(recipient, "GET", f"/inbox/{package}")
    call(recipient, "POST", f"/inbox/{package}/acknowledgment")

    body = {"subject": "Plans", "revision_ids": current, "recipient_ids": project.people}
    call(drafter, "POST", "/transmittals", body)
    added = call(drafter, "POST", "/sheets", {"number": next(names), "title": "Pier"})["id"]
    call(drafter, "PATCH", f"/sheets/{sheet['id']}", {"number": next(names), "title": "Deck"})
    revision = call(drafter, "POST", f"/sheets/{added}/revisions", {"label": "A", **FILE})["id"]
    call(checker, "POST", f"/revisions/{revision}/check", {"verdict": "approved"})


def check(projects, statistics):
    for project, (*_, unchecked) in zip(projects, SHAPES):
        current = database.run(f"""
            select max(id) from revision
            where project_id = {project.id} and sequence <= {project.last_approved}
            group by sheet_id order by sheet_id limit {project.sheets}""")
        measure(project, statistics, call_other_routes, [int(each) for each in current.split()])
        supersede_every_sheet(project, unchecked)
        measure(project, f"{statistics}, distribution", call_distribution_routes)


def measure(project, title, call_routes, *more):
    size = int(database.run(f"""
        select (select count(*) from revision where project_id = {project.id})
          + (select count(*) from item where project_id = {project.id})"""))
    before = rows_read(database)
    with serve(PORT) as server:
        call_routes(server, project, *more)
    rows = rows_read(database) - before
    line = f"{rows:11,} rows for {size:6,} revisions and items  {project.name}, {title}"
    print(line)
    if not 0 < rows <= 100 * size:
        too_many.append(line)


with connect() as database:
    too_many = []
    with serve(PORT):
        stop_gathering_statistics(database)
    check(add_projects(), "with no statistics")
    gather_statistics(database)
    projects = add_projects()
    check(projects, "with statistics for other projects only")
    gather_statistics(database)
    check(projects, "with fresh statistics")
    add_tiny_projects(database, 300)
    gather_statistics(database)
    check(projects, "among many tiny projects")
    assert not too_many, "\n".join([f"{len(too_many)} read too many"] + too_many)
