#!/usr/bin/env python3
"""Races approvals on one copy of the server against transmittals on another."""
import os
from concurrent.futures import ThreadPoolExecutor
from datetime import datetime

from support.register import serve

port = int(os.environ["PORT"])
with serve(port) as one, serve(port + 1) as other, ThreadPoolExecutor(5) as pool:
    project = one.add_project("Bridge")
    _, drafter = one.add_member(project, "Dee", "drafter")
    _, checker = one.add_member(project, "Cho", "checker")
    rae, _ = one.add_member(project, "Rae", "recipient")
    sheet = one.call(drafter, "POST", f"{project}/sheets", {"number": "S-1", "title": "Deck"})["id"]

    def register(label):
        body = {"label": label, "file_location": f"{label}.pdf", "file_sha256": "0" * 64}
        return one.call(drafter, "POST", f"{project}/sheets/{sheet}/revisions", body)["id"]

    def approve(revision):
        path = f"{project}/revisions/{revision}/check"
        return one.call(checker, "POST", path, {"verdict": "approved"})

    def issue(revision):
        body = {"subject": "Deck", "revision_ids": [revision], "recipient_ids": [rae]}
        return other.send(drafter, "POST", f"{project}/transmittals", body)

    old = register("R0")
    approve(old)
    numbers, refused = [], 0
    for turn in range(1, 101):
        new = register(f"R{turn}")
        tries = [pool.submit(issue, old) for _ in range(2)]
        approval = pool.submit(approve, new)
        tries += [pool.submit(issue, old) for _ in range(2)]
        superseded_at = datetime.fromisoformat(approval.result()["checked_at"])
        for status, reply in (each.result() for each in tries):
            if status == 201:
                assert datetime.fromisoformat(reply["issued_at"]) <= superseded_at, reply
                numbers.append(reply["number"])
            else:
                assert (status, reply.get("code")) == (409, "not_current"), (status, reply)
                refused += 1
        assert issue(old)[0] == 409
        old = new

    assert sorted(numbers) == list(range(1, len(numbers) + 1))
    print(f"{len(numbers)} went out before their approval, and {refused} were refused")
