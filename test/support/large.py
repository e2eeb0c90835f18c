"""Builds large projects, and counts the rows that Postgres reads."""
import contextlib
import dataclasses
import time

from .register import serve
from .team import Team, ids_of

TABLES = """
    account member sheet revision revision_check transmittal item delivery acknowledgment stop"""


@dataclasses.dataclass
class Cost:
    """The counts don't depend on the machine.

    `work` is the rows and the pages that were touched, since a search of an index may pass rows
    uncounted.
    """

    seconds: float
    rows: int
    work: int


class LargeProject(Team):
    """People are added through the server, and the rest straight to the database, for speed."""

    def __init__(self, server, database, name, sheets, recipients):
        super().__init__(server, recipients, name)
        self.database, self.sheets = database, sheets
        self.sequence = self.last_approved = self.issues = 0
        self.database.run(f"""
            insert into sheet (project_id, number, title)
            select {self.id}, n, 'Plan' from generate_series(1, {self.sheets}) n""")

    def revise_every_sheet(self, is_approved=True):
        self.sequence += 1
        if is_approved:
            self.last_approved = self.sequence
        self.database.run(f"""
            with added as (
              insert into revision (project_id, sheet_id, sequence, label, description,
                file_location, file_sha256, author_id)
              select project_id, id, {self.sequence}, {self.sequence}, '', 'a.pdf',
                repeat('0', 64), {self.drafter.id}
              from sheet where project_id = {self.id} returning id)
            insert into revision_check
            select {self.id}, id, 'approved', '', {self.checker.id} from added
            where {is_approved}""")

    def issue_every_sheet(self, packages, acknowledged_by):
        self.issues += 1
        first = self.issues * packages
        covers = f"(select * from transmittal where project_id = {self.id} and number >= {first})"
        for statement in [
            "begin",
            f"""insert into transmittal
                  (project_id, number, subject, note, item_count, recipient_count, issued_by)
                select {self.id}, n, 'Plans', '', {self.sheets // packages}, {len(self.recipients)},
                  {self.drafter.id}
                from generate_series({first}, {first + packages - 1}) n""",
            f"""insert into item select {self.id}, cover.id, sheet_id, revision.id
                from {covers} cover join revision using (project_id)
                where sequence = {self.sequence} and sheet_id % {packages} = number - {first}""",
            f"""insert into delivery
                select {self.id}, id, unnest(array{ids_of(self.recipients)})
                from {covers} cover""",
            f"""insert into acknowledgment (project_id, transmittal_id, recipient_id)
                select {self.id}, id, unnest(array{ids_of(acknowledged_by)})
                from {covers} cover""",
            "commit",
        ]:
            self.database.run(statement)

    def current_revisions(self):
        """Those of the sheets that it started with, in order of the sheets' ids."""
        found = self.database.run(f"""
            select id from revision where project_id = {self.id} and sequence = {self.last_approved}
            order by sheet_id limit {self.sheets}""")
        return [int(each) for each in found.split()]

    def measure(self, call, *arguments):
        """Returns the call's result and its Cost. No server may be running.

        Postgres saves a session's counts when that ends, so this starts one just for the call.
        """
        rows_before, pages_before = read_counts(self.database)
        with serve(self.server.port, self.server.schema):
            start = time.monotonic()
            result = call(*arguments)
            seconds = time.monotonic() - start
        rows_after, pages_after = read_counts(self.database)
        rows, pages = rows_after - rows_before, pages_after - pages_before
        return result, Cost(seconds, rows, rows + pages)


def add_tiny_projects(database, count, sheets=1):
    """Each has a row in every table, and the accounts 1 and 2 as its members."""
    database.run(f"""
        with added as (
          insert into project (name) select 'Shed' from generate_series(1, {count}) returning id),
        joined as (
          insert into member select id, person, true, true, true, true
          from added, generate_series(1, 2) person),
        sheets as (
          insert into sheet (project_id, number, title)
          select id, n, 'Plan' from added, generate_series(1, {sheets}) n order by id returning *),
        revisions as (
          insert into revision (project_id, sheet_id, sequence, label, description, file_location,
            file_sha256, author_id)
          select project_id, id, 1, 'A', '', 'a.pdf', '', 1 from sheets returning *),
        checks as (
          insert into revision_check select project_id, id, 'approved', '', 2 from revisions),
        covers as (
          insert into transmittal
            (project_id, number, subject, note, item_count, recipient_count, issued_by)
          select id, 1, 'Plans', '', {sheets}, 1, 1 from added returning *),
        items as (
          insert into item select project_id, covers.id, sheet_id, revisions.id
          from covers join revisions using (project_id)),
        sent as (insert into delivery select project_id, id, 2 from covers)
        insert into acknowledgment (project_id, transmittal_id, recipient_id)
        select project_id, id, 2 from covers""")


def stop_gathering_statistics(database):
    for table in TABLES.split():
        database.run(f"alter table {table} set (autovacuum_enabled = false)")


def gather_statistics(database):
    database.run(f"analyze {', '.join(TABLES.split())}")


def read_counts(database):
    """Returns the rows read and the pages touched so far, once every other session has ended."""
    others = """
        select count(*) from pg_stat_activity
        where datname = current_database() and backend_type = 'client backend'
          and pid <> pg_backend_pid()"""
    deadline = time.monotonic() + 60
    while database.run(others) != "0":
        assert time.monotonic() < deadline
        time.sleep(0.05)
    if int(database.run("show server_version_num")) >= 150000:
        database.run("select pg_stat_force_next_flush()")
    else:
        time.sleep(1.1)  # This session saves its own at most once a second.
    database.run("select")
    rows = database.run("""
        select (select sum(seq_tup_read) from pg_stat_user_tables)
          + (select sum(idx_tup_read) from pg_stat_user_indexes)""")
    pages = database.run("""
        select sum(heap_blks_hit + heap_blks_read + idx_blks_hit + idx_blks_read)
        from pg_statio_user_tables""")
    return int(rows), int(pages)


@contextlib.contextmanager
def new_office(database, port, schema):
    """Starts a server on empty tables, which `database` then names."""
    database.run(f"create schema {schema}; set search_path = {schema}")
    with serve(port, schema) as server:
        stop_gathering_statistics(database)
        database.run("""
            insert into account (name) values ('Ann'), ('Bo');
            insert into project (name) values ('First');
            insert into member select 1, id, false, true, false, false from account""")
        yield server
