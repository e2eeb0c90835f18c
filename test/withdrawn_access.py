#!/usr/bin/env python3
"""Takes away someone's access while a request of theirs is under way.

Once the administrator has been answered, nothing more may be saved on that access. So
either the request is refused, or the administrator waits until it's saved. This tries each write,
each way to lose access, and each place where a request can be held up. A read that's held up
before it begins has to be refused too.
"""
import itertools
import os
from concurrent.futures import ThreadPoolExecutor

from support.database import connect
from support.register import ADMIN, serve
from support.scene import Scene


# Each of these returns the status that a later request gets.
def revoke_token(scene):
    server.call(ADMIN, "DELETE", f"/admin/accounts/{scene.eve.id}/token")
    return 401


def replace_token(scene):
    server.call(ADMIN, "POST", f"/admin/accounts/{scene.eve.id}/token")
    return 401


def remove_roles(scene):
    scene.eve.set_roles()
    return 404


def send_across(scene, withdraw, method, path, body):
    """Holds back the last byte until the administrator is answered. Returns both statuses."""
    with server.hold_back_last_byte(scene.eve.token, method, path, body) as finish:
        refusal = withdraw(scene)
        return finish(), refusal


def held_in_its_body(scene, write, withdraw):
    return send_across(scene, withdraw, write.method, scene.path + write.path, write.body)


def held_behind_another_write(scene, write, withdraw):
    database.run("begin")
    database.run("lock table sheet in share mode")

    # It's refused for its number, and so saves nothing.
    taken = {"number": "S-1", "title": "Deck"}
    ahead = pool.submit(scene.drafter.send, "POST", "/sheets", taken)
    database.wait_until_blocking(ahead)
    return race(scene, write, withdraw, ahead=1)


def held_as_it_saves(scene, write, withdraw):
    database.run("begin")
    database.run(f"lock table {write.table} in share mode")
    return race(scene, write, withdraw, ahead=0)


def race(scene, write, withdraw, ahead):
    """Returns the write's status, and the refusal if the administrator was answered first."""
    call = pool.submit(scene.eve.send, *write.request)
    database.wait_until_blocking(call, waiters=ahead + 1)
    withdrawal = pool.submit(withdraw, scene)
    has_waited = database.comes_to_block(withdrawal, waiters=ahead + 2)
    database.run("commit")
    refusal = withdrawal.result()
    status, reply = call.result()

    # A waiting administrator may come between such a write's commit and its reply.
    is_already_done = (status, reply.get("code")) == (409, "already_done")
    if has_waited and write.replies_after_commit and is_already_done:
        return write.status, None
    return status, None if has_waited else refusal


def count_saved(write):
    return int(database.run(f"select count(*) from {write.table} where {write.where}"))


with connect() as database, serve(int(os.environ["PORT"])) as server, ThreadPoolExecutor() as pool:
    # While she keeps her access, each write is saved, whether it's before or after each other one.
    for order in [list, reversed]:
        scene = Scene(server)
        for name, write in order(scene.writes.items()):
            before = count_saved(write)
            status, _ = scene.eve.send(*write.request)
            assert (status, count_saved(write) - before) == (write.status, 1), name

    wrong = []
    for name, withdraw, hold in itertools.product(
        Scene(server).writes,
        [revoke_token, replace_token, remove_roles],
        [held_in_its_body, held_behind_another_write, held_as_it_saves],
    ):
        scene = Scene(server)
        write = scene.writes[name]
        before = count_saved(write)
        status, refusal = hold(scene, write, withdraw)
        saved = count_saved(write) - before
        if (status, saved) != ((refusal, 0) if refusal else (write.status, 1)):
            wrong.append(f"{name}, {withdraw.__name__}, {hold.__name__}: {status}, saved {saved}")

    # Even a GET may have a body, which the server waits for.
    for path, withdraw in itertools.product(
        ["/projects", "{}/sheets", "{}/inbox", "{}/superseded-acknowledgments", "{}/distribution"],
        [revoke_token, replace_token],
    ):
        scene = Scene(server)
        status, refusal = send_across(scene, withdraw, "GET", path.format(scene.path), {})
        if status != refusal:
            wrong.append(f"GET {path}, {withdraw.__name__}: {status}")

    assert not wrong, "\n".join([f"{len(wrong)} went wrong"] + wrong)
