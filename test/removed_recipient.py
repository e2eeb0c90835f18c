#!/usr/bin/env python3
"""Removes a recipient while a transmittal to them is being issued.

The transmittal has to come first or be refused. It mustn't be issued after the removal is answered.
"""
import os
from concurrent.futures import ThreadPoolExecutor

from support.database import connect
from support.register import serve
from support.team import Team

with connect() as lock, serve(int(os.environ["PORT"])) as server, ThreadPoolExecutor() as pool:
    team = Team(server)
    revision = team.release(team.drafter.add_sheet("S-1"), "A")

    def issue():
        return team.drafter.try_to_issue([revision], [team.rae])

    # The transmittal is held once it has found that Rae is a recipient.
    lock.run("begin")
    lock.run("lock table transmittal in share mode")
    transmittal = pool.submit(issue)
    lock.wait_until_blocking(transmittal)
    removal = pool.submit(team.rae.set_roles)  # to none
    has_waited = lock.comes_to_block(removal, waiters=2)
    lock.run("commit")
    removal.result()
    assert transmittal.result()[0] == (201 if has_waited else 422), transmittal.result()
    assert issue()[1]["code"] == "not_a_recipient"
