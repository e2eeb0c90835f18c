#!/usr/bin/env python3
"""Guards a package's speed in a project that's newer than Postgres's statistics."""
import os
import sys

sys.path.insert(0, os.path.join(os.path.dirname(__file__), "support"))
from database import connect
from large import Project, gather_statistics, rows_read, stop_gathering_statistics
from register import serve

PORT = int(os.environ["PORT"])


def add_project():
    with serve(PORT) as server:
        project = Project(server, database, "whole sets", sheets=1000, recipients=5)
    for _ in range(3):
        project.revise_every_sheet()
        project.issue_every_sheet(1, project.people)
    return project


with connect() as database:
    with serve(PORT):
        stop_gathering_statistics(database)
    add_project()
    gather_statistics(database)
    project = add_project()

    package = database.run("select max(id) from transmittal")
    before = rows_read(database)
    with serve(PORT) as server:
        server.call(project.manager, "GET", f"{project.path}/transmittals/{package}")
    rows = rows_read(database) - before
    assert rows <= 20 * project.sheets, rows
