#!/usr/bin/env python3
"""Guards the report's speed on large projects, before and after Postgres has statistics for them.

It counts the rows that Postgres reads, which doesn't depend on the machine. The limit on time is
loose, and is for a slowdown that reads no more rows. Set ISSUES to measure a longer history.
"""
import os
import sys
import time

sys.path.insert(0, os.path.join(os.path.dirname(__file__), "support"))
from database import connect
from register import serve

SHEETS, PAGE, ISSUES = 1000, 200, int(os.environ.get("ISSUES", 5))
MOST_SECONDS = 20
TABLES = "account member sheet revision revision_check transmittal item delivery acknowledgment"
PORT = int(os.environ["PORT"])


class Project:
    """People are added through the server, and the rest straight to the database, for speed."""

    def __init__(self, server, name, recipients):
        self.name, self.path = name, server.add_project(name)
        self.id = int(self.path.split("/")[-1])
        _, self.manager = server.add_member(self.path, "Max", "manager")
        self.drafter, _ = server.add_member(self.path, "Dee", "drafter")
        self.checker, _ = server.add_member(self.path, "Cho", "checker")
        self.people = [server.add_member(self.path, "R", "recipient")[0] for _ in range(recipients)]
        self.sequence = self.issues = 0
        database.run(f"""
            insert into sheet (project_id, number, title)
            select {self.id}, n, 'Plan' from generate_series(1, {SHEETS}) n""")

    def revise_every_sheet(self):
        self.sequence += 1
        database.run(f"""
            with added as (
              insert into revision (project_id, sheet_id, sequence, label, description,
                file_location, file_sha256, author_id)
              select project_id, id, {self.sequence}, {self.sequence}, '', 'a.pdf',
                repeat('0', 64), {self.drafter}
              from sheet where project_id = {self.id} returning id)
            insert into revision_check
            select {self.id}, id, 'approved', '', {self.checker} from added""")

    def issue_every_sheet(self, packages, acknowledged_by):
        self.issues += 1
        first = self.issues * packages
        covers = f"(select * from transmittal where project_id = {self.id} and number >= {first})"
        for statement in [
            "begin",
            f"""insert into transmittal
                  (project_id, number, subject, note, item_count, recipient_count, issued_by)
                select {self.id}, n, 'Plans', '', {SHEETS // packages}, {len(self.people)},
                  {self.drafter}
                from generate_series({first}, {first + packages - 1}) n""",
            f"""insert into item select {self.id}, cover.id, sheet_id, revision.id
                from {covers} cover join revision using (project_id)
                where sequence = {self.sequence} and sheet_id % {packages} = number - {first}""",
            f"""insert into delivery
                select {self.id}, id, unnest(array{self.people}) from {covers} cover""",
            f"""insert into acknowledgment (project_id, transmittal_id, recipient_id)
                select {self.id}, id, unnest(array{acknowledged_by}) from {covers} cover""",
            "commit",
        ]:
            database.run(statement)

    def read_page(self, title, after=""):
        path = f"{self.path}/superseded-acknowledgments?after={after}"
        before = rows_read()
        with serve(PORT) as server:
            start = time.monotonic()
            page = server.call(self.manager, "GET", path)
            seconds = time.monotonic() - start
        rows = rows_read() - before
        print(f"{seconds:6.2f} s  {rows:11,} rows  {self.name}: {title}")

        # It may read each item once for each person who was sent it, and as much again besides.
        assert 0 < rows <= 2 * SHEETS * len(self.people) * self.issues
        assert seconds <= MOST_SECONDS
        return page


def rows_read():
    """A session's counts are saved when it ends, so this waits for the server's to."""
    others = """
        select count(*) from pg_stat_activity
        where datname = current_database() and backend_type = 'client backend'
          and pid <> pg_backend_pid()"""
    deadline = time.monotonic() + 60
    while database.run(others) != "0":
        assert time.monotonic() < deadline
        time.sleep(0.05)
    time.sleep(1.1)  # This session saves its own at most once a second.
    database.run("select")
    return int(database.run("""
        select (select sum(seq_tup_read) from pg_stat_user_tables)
          + (select sum(idx_tup_read) from pg_stat_user_indexes)"""))


def check_lines(page, person, first_sheet, held, is_sent):
    fields = ["recipient_id", "sheet_number", "label", "replacement_label", "replacement_sent"]
    assert [[line[field] for field in fields] for line in page["items"]] == [
        [person, str(first_sheet + n), str(held), str(held + 1), is_sent] for n in range(PAGE)
    ]


with connect() as database:
    with serve(PORT) as server:
        whole, loose = Project(server, "whole sets", 200), Project(server, "single sheets", 50)
    for table in TABLES.split():
        database.run(f"alter table {table} set (autovacuum_enabled = false)")

    # Only the last person is behind, so the report has to look at everyone to fill a page.
    for issue in range(1, ISSUES + 1):
        whole.revise_every_sheet()
        whole.issue_every_sheet(1, whole.people if issue < ISSUES else whole.people[:-1])

    # Each sheet went in a package of its own, and everyone is behind on all of them.
    loose.revise_every_sheet()
    loose.issue_every_sheet(SHEETS, loose.people)
    loose.revise_every_sheet()

    for statistics in ["without statistics", "with statistics"]:
        page = whole.read_page(f"page 1, {statistics}")
        check_lines(page, whole.people[-1], 1, ISSUES - 1, is_sent=True)
        page = whole.read_page(f"page 2, {statistics}", page["next"])
        check_lines(page, whole.people[-1], 1 + PAGE, ISSUES - 1, is_sent=True)
        page = loose.read_page(f"page 1, {statistics}")
        check_lines(page, loose.people[0], 1, 1, is_sent=False)
        database.run(f"analyze {', '.join(TABLES.split())}")
