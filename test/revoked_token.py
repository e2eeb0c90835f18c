#!/usr/bin/env python3
"""Revokes a token while a request that was signed in with it is still sending its body."""
import contextlib
import http.client
import os
import sys
import time

sys.path.insert(0, os.path.join(os.path.dirname(__file__), "support"))
from register import ADMIN, serve


def send_across(interruption, token, method, path, body):
    """Sends all but the last byte before the interruption, and returns the reply's status."""
    with contextlib.closing(http.client.HTTPConnection("127.0.0.1", server.port, 60)) as link:
        link.putrequest(method, path)
        link.putheader("authorization", f"Bearer {token}")
        link.putheader("content-type", "application/json")
        link.putheader("content-length", len(body))
        link.endheaders(body[:-1])
        time.sleep(0.3)  # Time to be signed in. If that came later, the answer would be the same.
        interruption()
        link.send(body[-1:])
        return link.getresponse().status


with serve(int(os.environ["PORT"])) as server:
    project = server.add_project("Bridge")
    _, drafter = server.add_member(project, "Dee", "drafter")
    cho, checker = server.add_member(project, "Cho", "checker")
    sheet = server.call(drafter, "POST", f"{project}/sheets", {"number": "S-1", "title": "Deck"})
    body = {"label": "A", "file_location": "A.pdf", "file_sha256": "0" * 64}
    added = server.call(drafter, "POST", f"{project}/sheets/{sheet['id']}/revisions", body)
    revision = f"{project}/revisions/{added['id']}"

    def revoke():
        server.call(ADMIN, "DELETE", f"/admin/accounts/{cho}/token")

    status = send_across(revoke, checker, "POST", f"{revision}/check", b'{"verdict":"approved"}')
    assert (status, server.call(drafter, "GET", revision)["status"]) == (401, "pending"), status
