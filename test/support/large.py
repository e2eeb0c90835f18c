"""Builds large projects, and counts the rows that Postgres reads."""
import contextlib
import time

from .register import serve

TABLES = """
    account member sheet revision revision_check transmittal item delivery acknowledgment stop"""


class Project:
    """People are added through the server, and the rest straight to the database, for speed."""

    def __init__(self, server, database, name, sheets, recipients):
        self.database, self.sheets = database, sheets
        self.name, self.path = name, server.add_project(name)
        self.id = int(self.path.split("/")[-1])
        _, self.manager = server.add_member(self.path, "Max", "manager")
        roles = ["drafter", "checker"] + ["recipient"] * recipients
        self.tokens = dict(server.add_member(self.path, role, role) for role in roles)
        self.drafter, self.checker, *self.people = self.tokens
        self.sequence = self.last_approved = self.issues = 0
        self.database.run(f"""
            insert into sheet (project_id, number, title)
            select {self.id}, n, 'Plan' from generate_series(1, {self.sheets}) n""")

    def revise_every_sheet(self, is_approved=True):
        self.sequence += 1
        if is_approved:
            self.last_approved = self.sequence
        self.database.run(f"""
            with added as (
              insert into revision (project_id, sheet_id, sequence, label, description,
                file_location, file_sha256, author_id)
              select project_id, id, {self.sequence}, {self.sequence}, '', 'a.pdf',
                repeat('0', 64), {self.drafter}
              from sheet where project_id = {self.id} returning id)
            insert into revision_check
            select {self.id}, id, 'approved', '', {self.checker} from added where {is_approved}""")

    def issue_every_sheet(self, packages, acknowledged_by):
        self.issues += 1
        first = self.issues * packages
        covers = f"(select * from transmittal where project_id = {self.id} and number >= {first})"
        for statement in [
            "begin",
            f"""insert into transmittal
                  (project_id, number, subject, note, item_count, recipient_count, issued_by)
                select {self.id}, n, 'Plans', '', {self.sheets // packages}, {len(self.people)},
                  {self.drafter}
                from generate_series({first}, {first + packages - 1}) n""",
            f"""insert into item select {self.id}, cover.id, sheet_id, revision.id
                from {covers} cover join revision using (project_id)
                where sequence = {self.sequence} and sheet_id % {packages} = number - {first}""",
            f"""insert into delivery
                select {self.id}, id, unnest(array{self.people}) from {covers} cover""",
            f"""insert into acknowledgment (project_id, transmittal_id, recipient_id)
                select {self.id}, id, unnest(array{acknowledged_by}) from {covers} cover""",
            "commit",
        ]:
            self.database.run(statement)


def add_tiny_projects(database, count, sheets=1):
    """Each has a row in every table, and the accounts 1 and 2 as its members."""
    database.run(f"""
        with added as (
          insert into project (name) select 'Shed' from generate_series(1, {count}) returning id),
        joined as (
          insert into member select id, person, true, true, true, true
          from added, generate_series(1, 2) person),
        sheets as (
          insert into sheet (project_id, number, title)
          select id, n, 'Plan' from added, generate_series(1, {sheets}) n order by id returning *),
        revisions as (
          insert into revision (project_id, sheet_id, sequence, label, description, file_location,
            file_sha256, author_id)
          select project_id, id, 1, 'A', '', 'a.pdf', '', 1 from sheets returning *),
        checks as (
          insert into revision_check select project_id, id, 'approved', '', 2 from revisions),
        covers as (
          insert into transmittal
            (project_id, number, subject, note, item_count, recipient_count, issued_by)
          select id, 1, 'Plans', '', {sheets}, 1, 1 from added returning *),
        items as (
          insert into item select project_id, covers.id, sheet_id, revisions.id
          from covers join revisions using (project_id)),
        sent as (insert into delivery select project_id, id, 2 from covers)
        insert into acknowledgment (project_id, transmittal_id, recipient_id)
        select project_id, id, 2 from covers""")


def stop_gathering_statistics(database):
    for table in TABLES.split():
        database.run(f"alter table {table} set (autovacuum_enabled = false)")


def gather_statistics(database):
    database.run(f"analyze {', '.join(TABLES.split())}")


def rows_read(database):
    """A session's counts are saved when it ends, so this waits for the server's to."""
    others = """
        select count(*) from pg_stat_activity
        where datname = current_database() and backend_type = 'client backend'
          and pid <> pg_backend_pid()"""
    deadline = time.monotonic() + 60
    while database.run(others) != "0":
        assert time.monotonic() < deadline
        time.sleep(0.05)
    if int(database.run("show server_version_num")) >= 150000:
        database.run("select pg_stat_force_next_flush()")
    else:
        time.sleep(1.1)  # This session saves its own at most once a second.
    database.run("select")
    return int(database.run("""
        select (select sum(seq_tup_read) from pg_stat_user_tables)
          + (select sum(idx_tup_read) from pg_stat_user_indexes)"""))


def work_done(database):
    """Adds the pages that were touched, since a search of an index may pass rows uncounted."""
    return rows_read(database) + int(database.run("""
        select sum(heap_blks_hit + heap_blks_read + idx_blks_hit + idx_blks_read)
        from pg_statio_user_tables"""))


@contextlib.contextmanager
def new_office(database, port, schema):
    """Starts a server on empty tables, which `database` then names."""
    database.run(f"create schema {schema}; set search_path = {schema}")
    with serve(port, schema) as server:
        stop_gathering_statistics(database)
        first = server.add_project("First")
        for name in ["Ann", "Bo"]:
            server.add_member(first, name, "drafter")
        yield server
