#!/usr/bin/env python3
"""Holds one project's catch-up under way, and expects other projects to answer as usual."""
import contextlib
import os
import time
from concurrent.futures import ThreadPoolExecutor, TimeoutError

from support.database import connect
from support.register import ADMIN, serve
from support.scene import Scene
from support.team import EVERY_ROLE, Team

CROWD = 30  # more than the server has connections


def behind_on_a_sheet(recipients):
    """They were all sent A before B was approved. Returns the team, the sheet and the package."""
    team = Team(server, recipients)
    sheet = team.drafter.add_sheet("S-1")
    package = team.drafter.issue([team.release(sheet, "A")], team.recipients)
    team.release(sheet, "B")
    return team, sheet, package


@contextlib.contextmanager
def catch_up_under_way(drafter, recipient):
    """The lock on that recipient's row holds it at the last row that it saves."""
    database.run("begin")
    database.run(f"select from member where account_id = {recipient.id} for update")
    catch_up = pool.submit(drafter.send, "POST", "/distribution/catch-ups", {"subject": "Revised"})
    database.wait_until_blocking(catch_up)
    try:
        yield catch_up
        assert not catch_up.done()
    finally:
        database.run("commit")


# A request is a function that sends it, and then that function's arguments.
def promptly(*request):
    return pool.submit(*request).result(timeout=2)[0]


def start_waiting(requests):
    calls = [pool.submit(*request) for request in requests]
    time.sleep(1)  # Time to arrive. They needn't all reach the database.
    return calls


def acknowledgment(member, package):
    return member.send, "POST", f"/inbox/{package}/acknowledgment"


def revocation(member):
    return server.send, ADMIN, "DELETE", f"/admin/accounts/{member.id}/token"


def drafter_and_recipients_carry_on():
    busy, _, busy_package = behind_on_a_sheet(1 + CROWD)
    quiet, sheet, package = behind_on_a_sheet(1)
    dee = quiet.admit(busy.drafter, "drafter")
    with catch_up_under_way(busy.drafter, busy.rae) as catch_up:
        assert promptly(dee.send, "PATCH", f"/sheets/{sheet}", {"title": "Pier"}) == 200
        assert promptly(*acknowledgment(quiet.rae, package)) == 200
        calls = start_waiting(acknowledgment(each, busy_package) for each in busy.recipients[1:])
        assert promptly(quiet.checker.send, "GET", "/sheets") == 200
        assert promptly(dee.send, "POST", "/sheets", {"number": "S-2", "title": "Rail"}) == 201

    assert catch_up.result()[0] == 200
    assert [call.result()[0] for call in calls] == [200] * CROWD
    lines = busy.drafter.get("/distribution")["items"]
    assert [line["sent_label"] for line in lines] == ["B"] * (CROWD + 1)
    assert database.run("select count(*) from acknowledgment") == str(CROWD + 1)


def revocation_waits_for_the_catch_up():
    busy, _, _ = behind_on_a_sheet(1)
    dee_elsewhere = Team(server).admit(busy.drafter, "drafter")
    with catch_up_under_way(busy.drafter, busy.rae):
        waiting = pool.submit(*revocation(busy.drafter))
        database.wait_until_blocking(waiting, waiters=2)

    assert waiting.result()[0] == 204
    assert len(busy.checker.get("/transmittals")["items"]) == 2
    for dee in [busy.drafter, dee_elsewhere]:
        assert dee.send("POST", "/sheets", {"number": "S-2", "title": "Rail"})[0] == 401


def revocation_gives_up():
    """This takes as long as a request may."""
    scene = Scene(server)
    with catch_up_under_way(scene.eve, scene.rae) as catch_up:
        calls = start_waiting([revocation(scene.eve)] * 2)
        assert [call.result()[0] for call in calls] == [503, 503]

    assert catch_up.result()[0] == 200
    assert server.send(scene.eve.token, "GET", "/projects")[0] == 200
    assert pool.submit(*revocation(scene.eve)).result()[0] == 204
    assert server.send(scene.eve.token, "GET", "/projects")[0] == 401


def all_writes(scene):
    """Every write that has to wait for Eve's catch-up."""
    eve, roles = scene.eve, dict.fromkeys(EVERY_ROLE, True)
    return {
        **{name: (eve.send, *write.request) for name, write in scene.writes.items()},
        "roles": (server.send, ADMIN, "PUT", f"/admin{scene.path}/members/{eve.id}", roles),
        "new token": (server.send, ADMIN, "POST", f"/admin/accounts/{eve.id}/token"),
        "revocation": revocation(eve),
    }


def is_held_up(name, crowd):
    """With that many of one write waiting, Eve makes every write in another project."""
    busy = Scene(server)
    quiet = Scene(server, busy.eve)
    with catch_up_under_way(busy.eve, busy.rae):
        calls = start_waiting([all_writes(busy)[name]] * crowd)
        try:
            for scene in [quiet, busy]:
                assert promptly(scene.eve.send, "GET", "/sheets") == 200
            for write in quiet.writes.values():
                assert promptly(quiet.eve.send, *write.request) == write.status, write
            assert promptly(*all_writes(quiet)["roles"]) == 204

            # Nor can a stranger tell that the project is there, by being kept waiting.
            stranger = quiet.drafter.token
            assert promptly(server.send, stranger, "POST", f"{busy.path}/sheets", {}) == 404
            assert promptly(*revocation(quiet.rae)) == 204
            is_late = False
        except TimeoutError:
            is_late = True

    assert all(call.result()[0] < 500 for call in calls), name
    return is_late


def no_waiting_write_holds_up_another_project():
    crowds = [(name, CROWD) for name in all_writes(Scene(server))]
    crowds.append(("acknowledgment", 700))  # more than a server usually runs at once
    late = [crowd for crowd in crowds if is_held_up(*crowd)]
    assert not late, f"{len(late)} of {len(crowds)} held up another project: {late}"


with (
    connect() as database,
    serve(int(os.environ["PORT"])) as server,
    ThreadPoolExecutor(1000) as pool,
):
    drafter_and_recipients_carry_on()
    revocation_waits_for_the_catch_up()
    no_waiting_write_holds_up_another_project()
    revocation_gives_up()
