#!/usr/bin/env python3
"""Guards the report's speed on a large project, before and after Postgres has statistics for it.

It counts the rows that Postgres reads, which doesn't depend on the machine. The limit on time is
loose, and is for a slowdown that reads no more rows. Set ISSUES to measure a longer history.
"""
import os
import sys
import time

sys.path.insert(0, os.path.join(os.path.dirname(__file__), "support"))
from database import connect
from register import serve

SHEETS, RECIPIENTS, ISSUES = 1000, 200, int(os.environ.get("ISSUES", 5))
MOST_ROWS = 2 * SHEETS * RECIPIENTS * ISSUES  # twice each item that each person has acknowledged
MOST_SECONDS = 20
TABLES = "account member sheet revision revision_check transmittal item delivery acknowledgment"

port = int(os.environ["PORT"])
with connect() as database:
    with serve(port) as server:
        project = server.add_project("Bridge")
        assert project == "/projects/1"
        _, manager = server.add_member(project, "Max", "manager")
        dee, _ = server.add_member(project, "Dee", "drafter")
        cho, _ = server.add_member(project, "Cho", "checker")
        people = [server.add_member(project, "Rae", "recipient")[0] for _ in range(RECIPIENTS)]

    def release(sequence):
        database.run(f"""
            with added as (
              insert into revision (project_id, sheet_id, sequence, label, description,
                file_location, file_sha256, author_id)
              select 1, id, {sequence}, 'R{sequence}', '', 'a.pdf', repeat('0', 64), {dee}
              from sheet returning id)
            insert into revision_check select 1, id, 'approved', '', {cho} from added""")

    def issue(number):
        database.run(f"""
            with cover as (
              insert into transmittal
              values ({number}, 1, {number}, 'Plans', '', {SHEETS}, {RECIPIENTS}, {dee})),
            sent as (
              insert into delivery select 1, {number}, account_id from member where recipient)
            insert into item select 1, {number}, sheet_id, id from revision
            where sequence = {number}""")

    def acknowledge(number, who):
        database.run(f"""
            insert into acknowledgment (project_id, transmittal_id, recipient_id)
            select 1, {number}, unnest(array{who})""")

    def rows_read():
        """A session's counts are saved when it ends, so this waits for the server's to."""
        others = """
            select count(*) from pg_stat_activity
            where datname = current_database() and backend_type = 'client backend'
              and pid <> pg_backend_pid()"""
        deadline = time.monotonic() + 60
        while database.run(others) != "0":
            assert time.monotonic() < deadline
            time.sleep(0.05)
        time.sleep(1.1)  # This session saves its own at most once a second.
        database.run("select")
        return int(database.run("""
            select (select sum(seq_tup_read) from pg_stat_user_tables)
              + (select sum(idx_tup_read) from pg_stat_user_indexes)"""))

    def read_page(title, after=""):
        path = f"{project}/superseded-acknowledgments?after={after}"
        before = rows_read()
        with serve(port) as server:
            start = time.monotonic()
            page = server.call(manager, "GET", path)
            seconds = time.monotonic() - start
        rows = rows_read() - before
        print(f"{seconds:6.2f} s  {rows:10,} rows  {title}")
        assert 0 < rows <= MOST_ROWS and seconds <= MOST_SECONDS
        return page

    def lines(page):
        fields = ["recipient_id", "sheet_id", "label", "replacement_label", "replacement_sent"]
        return [tuple(line[field] for field in fields) for line in page["items"]]

    for table in TABLES.split():
        database.run(f"alter table {table} set (autovacuum_enabled = false)")
    database.run(f"""
        insert into sheet select n, 1, 'S-' || n, 'Plan' from generate_series(1, {SHEETS}) n""")

    # Only the last person is behind, so the report has to look at everyone to fill a page.
    for number in range(1, ISSUES + 1):
        release(number)
        issue(number)
        acknowledge(number, people if number < ISSUES else people[:-1])

    behind = [(people[-1], n + 1, f"R{ISSUES - 1}", f"R{ISSUES}", True) for n in range(SHEETS)]
    for statistics in ["without statistics", "with statistics"]:
        first = read_page(f"the first page, {statistics}")
        second = read_page(f"the second page, {statistics}", first["next"])
        assert lines(first) + lines(second) == behind[:400]
        database.run(f"analyze {', '.join(TABLES.split())}")

    release(ISSUES + 1)
    page = read_page("the first page, when everyone is behind on every sheet")
    assert lines(page) == [
        (people[0], n + 1, f"R{ISSUES}", f"R{ISSUES + 1}", False) for n in range(200)
    ]
