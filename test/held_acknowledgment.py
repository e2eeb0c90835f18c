#!/usr/bin/env python3
"""Holds an acknowledgment that has its id and hasn't committed, and tries to overtake it.

The report takes the highest id for the last acknowledgment, which is only right if none that has
a lower one can be saved after it.
"""
import os
from concurrent.futures import ThreadPoolExecutor

from support.database import connect
from support.register import serve
from support.team import Team

NOT_AVAILABLE = "55P03"

port = int(os.environ["PORT"])
with connect() as lock, serve(port) as one, serve(port + 1) as other, ThreadPoolExecutor() as pool:
    team = Team(one)
    rae, rae_elsewhere = team.rae, team.rae.through(other)
    sheet = team.drafter.add_sheet("S-1")

    def send(label):
        return team.drafter.issue([team.release(sheet, label)], [rae])

    def report():
        lines = team.manager.through(other).get("/superseded-acknowledgments")["items"]
        return [(line["label"], line["replacement_label"]) for line in lines]

    def overtake(package, call):
        """The acknowledgment's foreign key waits for the lock on its delivery."""
        before = report()
        lock.run("begin")
        lock.run(f"select from delivery where transmittal_id = {package} for update")
        first = pool.submit(rae.acknowledge, package)
        lock.wait_until_blocking(first)
        second = pool.submit(call)
        lock.wait_until_blocking(second, waiters=2)
        assert report() == before
        lock.run("commit")
        first.result()
        second.result()

    a, b, c, d, e = (send(label) for label in "ABCDE")
    overtake(b, lambda: rae_elsewhere.acknowledge(a))
    assert report() == [("A", "E")]
    overtake(c, lambda: rae_elsewhere.acknowledge(d))
    assert report() == [("D", "E")]

    pending = team.drafter.register(sheet, "F")
    overtake(e, lambda: team.checker.through(other).approve(pending))
    assert report() == [("E", "F")]

    # Another program that takes the lock in README.md isn't overtaken either.
    lock_recipient = f"""
        select from member where project_id = {team.id} and account_id = {rae.id} for update"""
    g, h, _ = (send(label) for label in "GHI")
    lock.run("begin")
    lock.run(lock_recipient)
    lock.run(f"""
        insert into acknowledgment (project_id, transmittal_id, recipient_id)
        values ({team.id}, {g}, {rae.id})""")
    second = pool.submit(rae.acknowledge, h)
    lock.wait_until_blocking(second)
    lock.run("commit")
    second.result()
    assert report() == [("H", "I")]

    # Nor can it overtake the server, which holds that row until its own is saved.
    j = send("J")
    lock.run("begin")
    lock.run(f"select from delivery where transmittal_id = {j} for update")
    first = pool.submit(rae.acknowledge, j)
    lock.wait_until_blocking(first)
    assert lock.send(f"{lock_recipient} nowait")[0] == NOT_AVAILABLE
    lock.send("rollback")
    first.result()
