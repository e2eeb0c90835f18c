#!/usr/bin/env python3
"""Writes whose bodies are slow to arrive mustn't hold up their project's other writes."""
import contextlib
import os
import time

from support.register import serve
from support.team import Team

with serve(int(os.environ["PORT"])) as server, contextlib.ExitStack() as links:
    team = Team(server)
    dee, eli = team.drafter, team.hire("drafter", "checker")
    held = []
    for n in range(5):
        sheet = {"number": f"S-{n}", "title": "Deck"}
        request = server.hold_back_last_byte(dee.token, "POST", f"{team.path}/sheets", sheet)
        held.append(links.enter_context(request))

    start = time.monotonic()
    eli.add_sheet("S-9")
    assert time.monotonic() - start <= 2
    assert [finish() for finish in held] == [201] * 5
