#!/usr/bin/env python3
"""Removes a recipient while a transmittal to them is being issued.

The transmittal has to come first or be refused. It mustn't be issued after the removal is answered.
"""
import os
from concurrent.futures import ThreadPoolExecutor

from support.database import connect
from support.register import ADMIN, serve

with connect() as lock, serve(int(os.environ["PORT"])) as server, ThreadPoolExecutor() as pool:
    project = server.add_project("Bridge")
    _, drafter = server.add_member(project, "Dee", "drafter")
    _, checker = server.add_member(project, "Cho", "checker")
    rae, _ = server.add_member(project, "Rae", "recipient")
    sheet = server.call(drafter, "POST", f"{project}/sheets", {"number": "S-1", "title": "Deck"})
    body = {"label": "A", "file_location": "A.pdf", "file_sha256": "0" * 64}
    revision = server.call(drafter, "POST", f"{project}/sheets/{sheet['id']}/revisions", body)["id"]
    server.call(checker, "POST", f"{project}/revisions/{revision}/check", {"verdict": "approved"})

    def issue():
        body = {"subject": "Deck", "revision_ids": [revision], "recipient_ids": [rae]}
        return server.send(drafter, "POST", f"{project}/transmittals", body)

    def set_roles(roles):
        server.call(ADMIN, "PUT", f"/admin{project}/members/{rae}", roles)

    # The transmittal is held once it has found that Rae is a recipient.
    lock.run("begin")
    lock.run("lock table transmittal in share mode")
    transmittal = pool.submit(issue)
    lock.wait_until_blocking(transmittal)
    removal = pool.submit(set_roles, {})
    has_waited = lock.comes_to_block(removal, waiters=2)
    lock.run("commit")
    removal.result()
    assert transmittal.result()[0] == (201 if has_waited else 422), transmittal.result()
    assert issue()[1]["code"] == "not_a_recipient"
