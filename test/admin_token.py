#!/usr/bin/env python3
"""The server won't start without a good ADMIN_TOKEN, and says so before it looks for a database."""
import itertools
import os
import subprocess

port = int(os.environ["PORT"])
TOKENS = [{}, {"ADMIN_TOKEN": "x" * 15}]

# The real one, none, and an address that nothing listens on.
DATABASES = [
    {"DATABASE_URL": os.environ["DATABASE_URL"]},
    {},
    {"DATABASE_URL": f"postgres://app@127.0.0.1:{port + 1}/app?sslmode=disable"},
]

for token, database in itertools.product(TOKENS, DATABASES):
    settings = {"PORT": str(port), **token, **database}
    ended = subprocess.run(
        [os.environ["PROGRAM"]], env=settings, capture_output=True, text=True, timeout=60)
    assert ended.returncode == 2 and "ADMIN_TOKEN" in ended.stderr, ended
