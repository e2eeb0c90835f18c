#!/usr/bin/env python3
"""Guards the distribution's speed with 200,000 lines, before and after Postgres has statistics.

It counts the rows that Postgres reads, which doesn't depend on the machine. Set ISSUES to measure a
longer history.
"""
import os
import time

from support.database import connect
from support.large import Project, gather_statistics, rows_read, stop_gathering_statistics
from support.register import serve

SHEETS, PEOPLE, ISSUES = 1000, 200, int(os.environ.get("ISSUES", 1))
PORT = int(os.environ["PORT"])


def call(method, path, body=None, *, most_rows):
    before = rows_read(database)
    with serve(PORT) as server:
        start = time.monotonic()
        reply = server.call(project.tokens[project.drafter], method, project.path + path, body)
        seconds = time.monotonic() - start
    rows = rows_read(database) - before
    print(f"{seconds:6.2f} s  {rows:11,} rows  {method} {path[:50]}")
    assert 0 < rows <= most_rows
    return reply


def read_page(query, people):
    """Allows for reading what that many people were sent, and looking up each sheet."""
    most_rows = SHEETS * (ISSUES + 1) * (people + 10)
    page = call("GET", f"/distribution?{query}", most_rows=most_rows)
    lines = [(line["recipient_id"], line["sheet_id"], line["state"]) for line in page["items"]]
    return lines, page.get("next")


def check_pages():
    first, last = project.people[0], project.people[-1]
    lines, _ = read_page("", people=2)
    assert lines == [(first, sheet, "acknowledged") for sheet in range(1, 201)]
    lines, after = read_page(f"recipient_id={last}", people=1)
    assert lines == [(last, sheet, "unacknowledged") for sheet in range(1, 201)]
    assert read_page("state=unacknowledged", people=PEOPLE) == (lines, after)
    lines, _ = read_page(f"after={after}", people=2)
    assert lines == [(last, sheet, "unacknowledged") for sheet in range(201, 401)]
    lines, _ = read_page("sheet_id=7", people=PEOPLE)
    assert [line[:2] for line in lines] == [(person, 7) for person in project.people]


with connect() as database:
    with serve(PORT) as server:
        project = Project(server, database, "whole sets", SHEETS, PEOPLE)
    stop_gathering_statistics(database)
    for _ in range(ISSUES):
        project.revise_every_sheet()
        project.issue_every_sheet(1, project.people[:-1])

    check_pages()
    gather_statistics(database)
    check_pages()
