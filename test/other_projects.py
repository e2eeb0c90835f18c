#!/usr/bin/env python3
"""Holds one project's catch-up under way, and expects other projects to answer as usual."""
import contextlib
import os
import time
from concurrent.futures import ThreadPoolExecutor, TimeoutError

from support.database import connect
from support.register import ADMIN, serve
from support.scene import EVERY_ROLE, FILE, METHODS, Scene

CROWD = 30  # more than the server has connections


class Job:
    """Dee sent A of a sheet to Rae and some others, and Cho has since approved B."""

    def __init__(self, dee, others):
        self.path = server.add_project("Bridge")
        self.dee, self.drafter = dee or server.add_member(self.path, "Dee", "drafter")
        server.call(ADMIN, "PUT", f"/admin{self.path}/members/{self.dee}", {"drafter": True})
        _, self.checker = server.add_member(self.path, "Cho", "checker")
        self.rae, self.recipient = server.add_member(self.path, "Rae", "recipient")
        self.others = dict(server.add_member(self.path, "Sam", "recipient") for _ in range(others))

        self.sheet = self.add("/sheets", {"number": "S-1", "title": "Deck"})
        everyone = {"subject": "Deck", "recipient_ids": [self.rae, *self.others]}
        package = self.add("/transmittals", {**everyone, "revision_ids": [self.release("A")]})
        self.acknowledgment = f"{self.path}/inbox/{package}/acknowledgment"
        self.release("B")

    def add(self, path, body):
        return server.call(self.drafter, "POST", self.path + path, body)["id"]

    def release(self, label):
        revision = self.add(f"/sheets/{self.sheet}/revisions", {"label": label, **FILE})
        check = f"{self.path}/revisions/{revision}/check"
        server.call(self.checker, "POST", check, {"verdict": "approved"})
        return revision


@contextlib.contextmanager
def catch_up_under_way(path, drafter, recipient):
    """The lock on that recipient's row holds it at the last row that it saves."""
    database.run("begin")
    database.run(f"select from member where account_id = {recipient} for update")
    body = {"subject": "Revised"}
    catch_up = pool.submit(server.send, drafter, "POST", f"{path}/distribution/catch-ups", body)
    database.wait_until_blocking(catch_up)
    try:
        yield catch_up
        assert not catch_up.done()
    finally:
        database.run("commit")


def promptly(*request):
    return pool.submit(server.send, *request).result(timeout=2)[0]


def start_waiting(requests):
    calls = [pool.submit(server.send, *request) for request in requests]
    time.sleep(1)  # Time to arrive. They needn't all reach the database.
    return calls


def drafter_and_recipients_carry_on():
    first = Job(None, CROWD)
    second = Job((first.dee, first.drafter), 0)
    sheets = f"{second.path}/sheets"
    with catch_up_under_way(first.path, first.drafter, first.rae) as catch_up:
        correction = {"title": "Pier"}
        assert promptly(second.drafter, "PATCH", f"{sheets}/{second.sheet}", correction) == 200
        assert promptly(second.recipient, "POST", second.acknowledgment) == 200
        requests = [(token, "POST", first.acknowledgment) for token in first.others.values()]
        calls = start_waiting(requests)
        assert promptly(second.checker, "GET", sheets) == 200
        assert promptly(second.drafter, "POST", sheets, {"number": "S-2", "title": "Rail"}) == 201

    assert catch_up.result()[0] == 200
    assert [call.result()[0] for call in calls] == [200] * CROWD
    lines = server.call(first.drafter, "GET", f"{first.path}/distribution")["items"]
    assert [line["sent_label"] for line in lines] == ["B"] * (CROWD + 1)
    assert database.run("select count(*) from acknowledgment") == str(CROWD + 1)


def revocation_waits_for_the_catch_up():
    first = Job(None, 0)
    second = Job((first.dee, first.drafter), 0)
    with catch_up_under_way(first.path, first.drafter, first.rae):
        revocation = pool.submit(server.send, ADMIN, "DELETE", f"/admin/accounts/{first.dee}/token")
        database.wait_until_blocking(revocation, waiters=2)

    assert revocation.result()[0] == 204
    assert len(server.call(first.checker, "GET", f"{first.path}/transmittals")["items"]) == 2
    for job in [first, second]:
        sheet = {"number": "S-2", "title": "Rail"}
        assert server.send(job.drafter, "POST", f"{job.path}/sheets", sheet)[0] == 401


def revocation_gives_up():
    """This takes as long as a request may."""
    scene = Scene(server)
    revocation = (ADMIN, "DELETE", f"/admin/accounts/{scene.eve}/token")
    with catch_up_under_way(scene.path, scene.token, scene.rae) as catch_up:
        calls = start_waiting([revocation] * 2)
        assert [call.result()[0] for call in calls] == [503, 503]

    assert catch_up.result()[0] == 200
    assert server.send(scene.token, "GET", "/projects")[0] == 200
    assert server.send(*revocation)[0] == 204
    assert server.send(scene.token, "GET", "/projects")[0] == 401


def all_writes(scene):
    """Every write that has to wait for Eve's catch-up."""
    token = f"/admin/accounts/{scene.eve}/token"
    return {
        **{
            name: (scene.token, METHODS.get(name, "POST"), scene.path + path, body)
            for name, (path, body) in reversed(scene.writes.items())
        },
        "roles": (ADMIN, "PUT", f"/admin{scene.path}/members/{scene.eve}", EVERY_ROLE),
        "new token": (ADMIN, "POST", token),
        "revocation": (ADMIN, "DELETE", token),
    }


def is_held_up(name, crowd):
    """With that many of one write waiting, Eve makes every write in another project."""
    busy = Scene(server)
    quiet = Scene(server, (busy.eve, busy.token))
    elsewhere = [write for each, write in all_writes(quiet).items() if each in quiet.writes]
    elsewhere.append(all_writes(quiet)["roles"])
    with catch_up_under_way(busy.path, busy.token, busy.rae):
        calls = start_waiting([all_writes(busy)[name]] * crowd)
        try:
            for scene in [quiet, busy]:
                assert promptly(busy.token, "GET", f"{scene.path}/sheets") == 200
            for write in elsewhere:
                assert promptly(*write) in [200, 201, 204], write

            # Nor can a stranger tell that the project is there, by being kept waiting.
            assert promptly(quiet.drafter, "POST", f"{busy.path}/sheets", {}) == 404
            assert promptly(ADMIN, "DELETE", f"/admin/accounts/{quiet.rae}/token") == 204
            is_late = False
        except TimeoutError:
            is_late = True

    assert all(call.result()[0] < 500 for call in calls), name
    return is_late


def no_waiting_write_holds_up_another_project():
    crowds = [(name, CROWD) for name in all_writes(Scene(server))]
    crowds.append(("acknowledgment", 700))  # more than a server usually runs at once
    late = [crowd for crowd in crowds if is_held_up(*crowd)]
    assert not late, f"{len(late)} of {len(crowds)} held up another project: {late}"


with (
    connect() as database,
    serve(int(os.environ["PORT"])) as server,
    ThreadPoolExecutor(1000) as pool,
):
    drafter_and_recipients_carry_on()
    revocation_waits_for_the_catch_up()
    no_waiting_write_holds_up_another_project()
    revocation_gives_up()
