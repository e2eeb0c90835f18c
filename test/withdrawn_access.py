#!/usr/bin/env python3
"""Takes away someone's access while a request of theirs is under way.

Once the administrator has been answered, nothing more may be saved on that access. So
either the request is refused, or the administrator waits until it's saved. This tries each write,
each way to lose access, and each place where a request can be held up. A read that's held up
before it begins has to be refused too.
"""
import itertools
import os
from concurrent.futures import ThreadPoolExecutor

from support.database import connect
from support.register import ADMIN, serve
from support.scene import METHODS, Scene

# A write adds to the table of its name, unless this gives another.
TABLES = {"catch-up": "transmittal", "correction": "sheet"}
SAVED_ROWS = {"correction": "title = 'Corrected'"}


# Each of these returns the status that a later request gets.
def revoke_token(scene):
    server.call(ADMIN, "DELETE", f"/admin/accounts/{scene.eve.id}/token")
    return 401


def replace_token(scene):
    server.call(ADMIN, "POST", f"/admin/accounts/{scene.eve.id}/token")
    return 401


def remove_roles(scene):
    scene.eve.set_roles()
    return 404


def send_across(scene, withdraw, method, path, body):
    """Holds back the last byte until the administrator is answered. Returns both statuses."""
    with server.hold_back_last_byte(scene.eve.token, method, path, body) as finish:
        refusal = withdraw(scene)
        return finish(), refusal


def held_in_its_body(scene, name, withdraw):
    path, body = scene.writes[name]
    return send_across(scene, withdraw, METHODS.get(name, "POST"), scene.path + path, body)


def held_behind_another_write(scene, name, withdraw):
    database.run("begin")
    database.run("lock table sheet in share mode")

    # It's refused for its number, and so saves nothing.
    taken = {"number": "S-1", "title": "Deck"}
    ahead = pool.submit(scene.drafter.send, "POST", "/sheets", taken)
    database.wait_until_blocking(ahead)
    return race(scene, name, withdraw, ahead=1)


def held_as_it_saves(scene, name, withdraw):
    database.run("begin")
    database.run(f"lock table {TABLES.get(name, name)} in share mode")
    return race(scene, name, withdraw, ahead=0)


def race(scene, name, withdraw, ahead):
    """Returns the write's status, and the refusal if the administrator was answered first."""
    path, body = scene.writes[name]
    write = pool.submit(scene.eve.send, METHODS.get(name, "POST"), path, body)
    database.wait_until_blocking(write, waiters=ahead + 1)
    withdrawal = pool.submit(withdraw, scene)
    has_waited = database.comes_to_block(withdrawal, waiters=ahead + 2)
    database.run("commit")
    refusal = withdrawal.result()
    status, reply = write.result()

    # A catch-up's reply is read after its commit, and a waiting administrator may come between.
    if has_waited and (name, status, reply.get("code")) == ("catch-up", 409, "already_done"):
        return 200, None
    return status, None if has_waited else refusal


with connect() as database, serve(int(os.environ["PORT"])) as server, ThreadPoolExecutor() as pool:
    wrong = []
    for name, withdraw, hold in itertools.product(
        Scene(server).writes,
        [revoke_token, replace_token, remove_roles],
        [held_in_its_body, held_behind_another_write, held_as_it_saves],
    ):
        scene = Scene(server)
        count = f"select count(*) from {TABLES.get(name, name)} where {SAVED_ROWS.get(name, True)}"
        before = int(database.run(count))
        status, refusal = hold(scene, name, withdraw)
        saved = int(database.run(count)) - before
        accepted = 200 if name in ["acknowledgment", "stop", "catch-up", "correction"] else 201
        if (status, saved) != ((refusal, 0) if refusal else (accepted, 1)):
            wrong.append(f"{name}, {withdraw.__name__}, {hold.__name__}: {status}, saved {saved}")

    # Even a GET may have a body, which the server waits for.
    for path, withdraw in itertools.product(
        ["/projects", "{}/sheets", "{}/inbox", "{}/superseded-acknowledgments", "{}/distribution"],
        [revoke_token, replace_token],
    ):
        scene = Scene(server)
        status, refusal = send_across(scene, withdraw, "GET", path.format(scene.path), {})
        if status != refusal:
            wrong.append(f"GET {path}, {withdraw.__name__}: {status}")

    assert not wrong, "\n".join([f"{len(wrong)} went wrong"] + wrong)
