#!/usr/bin/env python3
"""A project's routes have to take about the same work, whatever other projects there are.

Postgres plans by the projects that it has seen, so this tries offices of several shapes, with
statistics from before the large projects were added and from after. The work may be three times
what it is in an office with no other projects.
"""
import os

from support.database import connect
from support.large import LargeProject, add_tiny_projects, gather_statistics, new_office
from support.routes import call_distribution_routes, call_other_routes

PORT, SHEETS = int(os.environ["PORT"]), 1000

# How many small projects there are, and how many sheets each has.
OFFICES = [(0, 0), (20, 1), (300, 1), (150, 2), (2000, 5), (14_000, 2)]

# How many packages each issue of a large project's sheets is cut into.
SHAPES = {"whole sets": 1, "small packages": 200}


def add_large_project(server, name):
    project = LargeProject(server, database, name, SHEETS, 5)
    for _ in range(2):
        project.revise_every_sheet()
        project.issue_every_sheet(SHAPES[name], project.recipients[1:])
    project.revise_every_sheet()
    return project


def check_work(project, statistics, call_routes, *more):
    _, cost = project.measure(call_routes, project, *more)
    title = f"{project.name}, {statistics}, {call_routes.__name__}"
    line = f"{cost.work:11,} rows and pages  {project.server.schema}, {title}"
    print(line)
    if not 0 < cost.work <= 3 * usual.setdefault(title, cost.work):
        too_much.append(line)


def check(projects, statistics):
    for project in projects:
        check_work(project, statistics, call_other_routes, project.current_revisions())
        project.revise_every_sheet()
        check_work(project, statistics, call_distribution_routes)


with connect() as database:
    usual, too_much = {}, []
    for count, sheets in OFFICES:
        with new_office(database, PORT, f"beside_{count}_of_{sheets}") as server:
            if count:
                add_tiny_projects(database, count, sheets)
                gather_statistics(database)
            projects = [add_large_project(server, name) for name in SHAPES]
        check(projects, "old statistics")
        gather_statistics(database)
        check(projects, "fresh statistics")
    assert not too_much, "\n".join([f"{len(too_much)} took too much work"] + too_much)
