#!/usr/bin/env python3
"""Races approvals against transmittals, where one side never takes the project's lock.

Only the database's own rule is then left to stop a superseded revision from going out. Each race
holds one side at a chosen point, so it runs the same way every time.
"""
import itertools
import os
from concurrent.futures import ThreadPoolExecutor

from support.database import connect
from support.register import serve
from support.team import Team

BROKEN_RULE, CONFLICT = "23R01", "40001"
LEVELS = ["read committed", "repeatable read", "serializable"]

with connect() as other, serve(int(os.environ["PORT"])) as server, ThreadPoolExecutor(1) as pool:
    team = Team(server)
    assert team.id == 1
    dee, cho, rae = team.drafter, team.checker, team.rae
    sheet_numbers = itertools.count(1)

    def issue(revision):
        return dee.try_to_issue([revision], [rae])[0]

    def current_and_pending():
        sheet = dee.add_sheet(f"S-{next(sheet_numbers)}")
        return team.release(sheet, "A"), dee.register(sheet, "B")

    def other_approves(revision):
        other.run(f"insert into revision_check values (1, {revision}, 'approved', '', {cho.id})")

    def other_issues(revision):
        other.run(f"""
            with cover as (
              insert into transmittal
                (project_id, number, subject, note, item_count, recipient_count, issued_by)
              select 1, coalesce(max(number), 0) + 1, 'Deck', '', 1, 1, {dee.id} from transmittal
              returning id),
            sent as (insert into delivery select 1, id, {rae.id} from cover)
            insert into item select 1, cover.id, sheet_id, revision.id from cover, revision
            where revision.id = {revision}""")

    def times_sent(revision):
        return int(other.run(f"select count(*) from item where revision_id = {revision}"))

    for level in LEVELS:
        # The other program's transmittal is written, and an approval is answered before it commits.
        old, new = current_and_pending()
        other.run(f"begin isolation level {level}")
        other_issues(old)
        cho.approve(new)
        state, text = other.send("commit")
        assert state == (BROKEN_RULE if level == "read committed" else CONFLICT), (level, text)
        assert times_sent(old) == 0

        # Its transmittal has passed the rule, so an approval has to wait for the commit.
        old, new = current_and_pending()
        other.run(f"begin isolation level {level}")
        other_issues(old)
        other.run("set constraints all immediate")
        approval = pool.submit(cho.approve, new)
        other.wait_until_blocking(approval)
        other.run("commit")
        assert (approval.result()["status"], times_sent(old)) == ("current", 1)

        # Its approval commits after the server has found the revision current. The lock on Rae's
        # row holds the server at the last row that it saves.
        old, new = current_and_pending()
        other.run(f"begin isolation level {level}")
        other.run(f"select from member where account_id = {rae.id} for update")
        transmittal = pool.submit(issue, old)
        other.wait_until_blocking(transmittal)
        other_approves(new)
        other.run("commit")
        assert (transmittal.result(), times_sent(old)) == (500, 0)
        assert (issue(old), issue(new)) == (409, 201)

        # Its approval has begun to commit, and the server can't see that yet.
        old, new = current_and_pending()
        other.run(f"begin isolation level {level}")
        other_approves(new)
        other.run("set constraints all immediate")
        transmittal = pool.submit(issue, old)
        other.wait_until_blocking(transmittal)
        other.run("commit")
        assert (transmittal.result(), times_sent(old)) == (500, 0)
