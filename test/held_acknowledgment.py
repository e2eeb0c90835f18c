#!/usr/bin/env python3
"""Holds an acknowledgment that has its id and hasn't committed, and tries to overtake it.

The report takes the highest id for the last acknowledgment, which is only right if none that has
a lower one can be saved after it.
"""
import os
from concurrent.futures import ThreadPoolExecutor

from support.database import connect
from support.register import serve

NOT_AVAILABLE = "55P03"

port = int(os.environ["PORT"])
with connect() as lock, serve(port) as one, serve(port + 1) as other, ThreadPoolExecutor() as pool:
    project = one.add_project("Bridge")
    _, manager = one.add_member(project, "Max", "manager")
    _, drafter = one.add_member(project, "Dee", "drafter")
    _, checker = one.add_member(project, "Cho", "checker")
    rae, recipient = one.add_member(project, "Rae", "recipient")
    sheet = one.call(drafter, "POST", f"{project}/sheets", {"number": "S-1", "title": "Deck"})["id"]

    def register(label):
        body = {"label": label, "file_location": f"{label}.pdf", "file_sha256": "0" * 64}
        return one.call(drafter, "POST", f"{project}/sheets/{sheet}/revisions", body)["id"]

    def approve(revision):
        path = f"{project}/revisions/{revision}/check"
        other.call(checker, "POST", path, {"verdict": "approved"})

    def send(label):
        revision = register(label)
        approve(revision)
        body = {"subject": label, "revision_ids": [revision], "recipient_ids": [rae]}
        return one.call(drafter, "POST", f"{project}/transmittals", body)["id"]

    def acknowledge(server, package):
        server.call(recipient, "POST", f"{project}/inbox/{package}/acknowledgment")

    def report():
        lines = other.call(manager, "GET", f"{project}/superseded-acknowledgments")["items"]
        return [(line["label"], line["replacement_label"]) for line in lines]

    def overtake(package, call):
        """The acknowledgment's foreign key waits for the lock on its delivery."""
        before = report()
        lock.run("begin")
        lock.run(f"select from delivery where transmittal_id = {package} for update")
        first = pool.submit(acknowledge, one, package)
        lock.wait_until_blocking(first)
        second = pool.submit(call)
        lock.wait_until_blocking(second, waiters=2)
        assert report() == before
        lock.run("commit")
        first.result()
        second.result()

    a, b, c, d, e = (send(label) for label in "ABCDE")
    overtake(b, lambda: acknowledge(other, a))
    assert report() == [("A", "E")]
    overtake(c, lambda: acknowledge(other, d))
    assert report() == [("D", "E")]

    pending = register("F")
    overtake(e, lambda: approve(pending))
    assert report() == [("E", "F")]

    # Another program that takes the lock in README.md isn't overtaken either.
    lock_recipient = f"select from member where project_id = 1 and account_id = {rae} for update"
    g, h, _ = (send(label) for label in "GHI")
    lock.run("begin")
    lock.run(lock_recipient)
    lock.run(f"""
        insert into acknowledgment (project_id, transmittal_id, recipient_id)
        values (1, {g}, {rae})""")
    second = pool.submit(acknowledge, one, h)
    lock.wait_until_blocking(second)
    lock.run("commit")
    second.result()
    assert report() == [("H", "I")]

    # Nor can it overtake the server, which holds that row until its own is saved.
    j = send("J")
    lock.run("begin")
    lock.run(f"select from delivery where transmittal_id = {j} for update")
    first = pool.submit(acknowledge, one, j)
    lock.wait_until_blocking(first)
    assert lock.send(f"{lock_recipient} nowait")[0] == NOT_AVAILABLE
    lock.send("rollback")
    first.result()
