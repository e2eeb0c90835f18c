#!/usr/bin/env python3
"""Guards the distribution's speed with 200,000 lines, before and after Postgres has statistics.

It counts the rows that Postgres reads, which doesn't depend on the machine. Set ISSUES to measure a
longer history.
"""
import os

from support.database import connect
from support.large import LargeProject, gather_statistics, stop_gathering_statistics
from support.register import serve

SHEETS, PEOPLE, ISSUES = 1000, 200, int(os.environ.get("ISSUES", 1))
PORT = int(os.environ["PORT"])


def read_page(query, people):
    """Allows for reading what that many people were sent, and looking up each sheet."""
    page, cost = project.measure(project.drafter.get, f"/distribution?{query}")
    print(f"{cost.seconds:6.2f} s  {cost.rows:11,} rows  ?{query[:40]}")
    assert 0 < cost.rows <= SHEETS * (ISSUES + 1) * (people + 10)
    lines = [(line["recipient_id"], line["sheet_id"], line["state"]) for line in page["items"]]
    return lines, page.get("next")


def check_pages():
    first, last = project.recipients[0].id, project.recipients[-1].id
    lines, _ = read_page("", people=2)
    assert lines == [(first, sheet, "acknowledged") for sheet in range(1, 201)]
    lines, after = read_page(f"recipient_id={last}", people=1)
    assert lines == [(last, sheet, "unacknowledged") for sheet in range(1, 201)]
    assert read_page("state=unacknowledged", people=PEOPLE) == (lines, after)
    lines, _ = read_page(f"after={after}", people=2)
    assert lines == [(last, sheet, "unacknowledged") for sheet in range(201, 401)]
    lines, _ = read_page("sheet_id=7", people=PEOPLE)
    assert [line[:2] for line in lines] == [(person.id, 7) for person in project.recipients]


with connect() as database:
    with serve(PORT) as server:
        project = LargeProject(server, database, "whole sets", SHEETS, PEOPLE)
    stop_gathering_statistics(database)
    for _ in range(ISSUES):
        project.revise_every_sheet()
        project.issue_every_sheet(1, project.recipients[:-1])

    check_pages()
    gather_statistics(database)
    check_pages()
