#!/usr/bin/env python3
"""Guards the report's speed on large projects, before and after Postgres has statistics for them.

It counts the rows that Postgres reads, which doesn't depend on the machine. The limit on time is
loose, and is for a slowdown that reads no more rows. Set ISSUES to measure a longer history.
"""
import os

from support.database import connect
from support.large import LargeProject, gather_statistics, stop_gathering_statistics
from support.register import serve

SHEETS, PAGE, ISSUES = 1000, 200, int(os.environ.get("ISSUES", 5))
MOST_SECONDS = 20
PORT = int(os.environ["PORT"])


def read_page(project, title, after=""):
    page, cost = project.measure(project.manager.get, f"/superseded-acknowledgments?after={after}")
    print(f"{cost.seconds:6.2f} s  {cost.rows:11,} rows  {project.name}: {title}")

    # It may read each item once for each person who was sent it, and as much again besides.
    assert 0 < cost.rows <= 2 * SHEETS * len(project.recipients) * project.issues
    assert cost.seconds <= MOST_SECONDS
    return page


def check_lines(page, person, first_sheet, held, is_sent):
    fields = ["recipient_id", "sheet_number", "label", "replacement_label", "replacement_sent"]
    assert [[line[field] for field in fields] for line in page["items"]] == [
        [person.id, str(first_sheet + n), str(held), str(held + 1), is_sent] for n in range(PAGE)
    ]


with connect() as database:
    with serve(PORT) as server:
        whole = LargeProject(server, database, "whole sets", SHEETS, recipients=200)
        loose = LargeProject(server, database, "single sheets", SHEETS, recipients=50)
    stop_gathering_statistics(database)

    # Only the last person is behind, so the report has to look at everyone to fill a page.
    for issue in range(1, ISSUES + 1):
        whole.revise_every_sheet()
        whole.issue_every_sheet(1, whole.recipients if issue < ISSUES else whole.recipients[:-1])

    # Each sheet went in a package of its own, and everyone is behind on all of them.
    loose.revise_every_sheet()
    loose.issue_every_sheet(SHEETS, loose.recipients)
    loose.revise_every_sheet()

    for statistics in ["without statistics", "with statistics"]:
        page = read_page(whole, f"page 1, {statistics}")
        check_lines(page, whole.recipients[-1], 1, ISSUES - 1, is_sent=True)
        page = read_page(whole, f"page 2, {statistics}", page["next"])
        check_lines(page, whole.recipients[-1], 1 + PAGE, ISSUES - 1, is_sent=True)
        page = read_page(loose, f"page 1, {statistics}")
        check_lines(page, loose.recipients[0], 1, 1, is_sent=False)
        gather_statistics(database)
