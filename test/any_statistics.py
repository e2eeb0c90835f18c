#!/usr/bin/env python3
"""Guards each of a project's routes against a bad plan, whatever Postgres knows of the project.

The work has to grow with the project's size, and not with its square. This counts the rows that
Postgres reads, which doesn't depend on the machine.
"""
import os

from support.database import connect
from support.large import (
    LargeProject, add_tiny_projects, gather_statistics, stop_gathering_statistics)
from support.register import serve
from support.routes import call_distribution_routes, call_other_routes

PORT, RECIPIENTS = int(os.environ["PORT"]), 5
SHAPES = [
    # name, sheets, issues of each, packages in an issue, and later revisions that are unchecked
    ("whole sets", 1000, 2, 1, 0),
    ("small packages", 1000, 2, 200, 0),
    ("one long history", 1, 150, 1, 500),
]


def add_projects():
    with serve(PORT) as server:
        projects = [LargeProject(server, database, *shape[:2], RECIPIENTS) for shape in SHAPES]
    for project, (_, _, issues, packages, unchecked) in zip(projects, SHAPES):
        for _ in range(issues):
            project.revise_every_sheet()
            project.issue_every_sheet(packages, project.recipients[1:])
        supersede_every_sheet(project, unchecked)
    return projects


def supersede_every_sheet(project, unchecked):
    project.revise_every_sheet()
    for _ in range(unchecked):
        project.revise_every_sheet(is_approved=False)


def check(projects, statistics):
    for project, (*_, unchecked) in zip(projects, SHAPES):
        check_rows(project, statistics, call_other_routes, project.current_revisions())
        supersede_every_sheet(project, unchecked)
        check_rows(project, f"{statistics}, distribution", call_distribution_routes)


def check_rows(project, title, call_routes, *more):
    size = int(database.run(f"""
        select (select count(*) from revision where project_id = {project.id})
          + (select count(*) from item where project_id = {project.id})"""))
    _, cost = project.measure(call_routes, project, *more)
    line = f"{cost.rows:11,} rows for {size:6,} revisions and items  {project.name}, {title}"
    print(line)
    if not 0 < cost.rows <= 100 * size:
        too_many.append(line)


with connect() as database:
    too_many = []
    with serve(PORT):
        stop_gathering_statistics(database)
    check(add_projects(), "with no statistics")
    gather_statistics(database)
    projects = add_projects()
    check(projects, "with statistics for other projects only")
    gather_statistics(database)
    check(projects, "with fresh statistics")
    add_tiny_projects(database, 300)
    gather_statistics(database)
    check(projects, "among many tiny projects")
    assert not too_many, "\n".join([f"{len(too_many)} read too many"] + too_many)
