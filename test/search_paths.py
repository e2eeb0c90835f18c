#!/usr/bin/env python3
"""Writes to every table as another program, whose search path doesn't lead to the register.

The database has to copy, accept and refuse just what it would for the server, in whichever schema
the register is.
"""
import itertools
import os

from support.database import OK, connect
from support.register import serve
from support.team import Team

BROKEN_RULE = "23R01"


def add_twins(schema, place):
    """Each table gets a namesake, which is empty unless it has wrong names for the sheets."""
    tables = other.run(f"select tablename from pg_tables where schemaname = '{schema}'")
    for table in tables.split():
        other.run(f'create table {place}.{table} (like "{schema}".{table})')
    other.run(f"""
        insert into {place}.sheet select id, project_id, 'X-9', 'Staged' from "{schema}".sheet""")


def with_temporary_tables(schema):
    other.run(f'set search_path = "{schema}"')
    add_twins(schema, "pg_temp")


def with_another_schema_first(schema):
    other.run("drop schema if exists staging cascade; create schema staging")
    other.run(f'set search_path = staging, "{schema}"')
    add_twins(schema, "staging")


def with_an_empty_path(_schema):
    other.run("set search_path = ''")


def check(server, schema, disguise):
    team = Team(server)
    project, home = team.id, f'"{schema}"'
    dee, cho, rae = team.drafter.id, team.checker.id, team.rae.id
    names = {"number": "S-101", "title": "Deck plan"}
    sheet = team.drafter.add_sheet(**names)
    numbers = itertools.count(1)
    disguise(schema)

    def register(sequence, author):
        return other.run(f"""
            insert into {home}.revision (project_id, sheet_id, sequence, label, description,
              file_location, file_sha256, author_id)
            values ({project}, {sheet}, {sequence}, {sequence}, '', 'a.pdf', '', {author})
            returning id""")

    def approve(revision, checker):
        return other.send(f"""
            insert into {home}.revision_check
            values ({project}, {revision}, 'approved', '', {checker})""")[0]

    def issue(revision, item_count=1):
        return other.send(f"""
            with cover as (
              insert into {home}.transmittal
                (project_id, number, subject, note, item_count, recipient_count, issued_by)
              values ({project}, {next(numbers)}, 'Plans', '', {item_count}, 1, {dee})
              returning id),
            sent as (insert into {home}.delivery select {project}, id, {rae} from cover)
            insert into {home}.item select {project}, id, {sheet}, {revision} from cover""")[0]

    a, b = register(1, dee), register(2, rae)
    assert [approve(a, dee), approve(b, dee), approve(a, cho)] == [BROKEN_RULE, BROKEN_RULE, OK]
    assert [issue(b), issue(a, item_count=2), issue(a)] == [BROKEN_RULE, BROKEN_RULE, OK]

    [package] = team.rae.get("/inbox")["items"]
    keys = f"(project_id, transmittal_id, recipient_id) values ({project}, {package['id']}, {rae})"
    other.run(f"insert into {home}.acknowledgment {keys}")
    other.run(f"insert into {home}.stop values ({project}, {rae}, {sheet}, {package['id']}, {dee})")
    other.run(f"update {home}.sheet set title = 'Deck' where id = {sheet}")
    assert other.send(f"update {home}.item set sheet_title = 'Deck'")[0] == BROKEN_RULE

    [item] = team.rae.get(f"/inbox/{package['id']}")["items"]
    assert {"number": item["sheet_number"], "title": item["sheet_title"]} == names, item


for schema in ["public", "drawings"]:
    with connect() as other:
        other.run(f'create schema if not exists "{schema}"')
    with serve(int(os.environ["PORT"]), schema) as server:
        for disguise in [with_temporary_tables, with_another_schema_first, with_an_empty_path]:
            print(schema, disguise.__name__)
            with connect() as other:
                check(server, schema, disguise)
