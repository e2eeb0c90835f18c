"""Reaches the server's database as another program would, through psql."""
import contextlib
import os
import shutil
import subprocess
import sys
import time

OK = "00000"


@contextlib.contextmanager
def connect():
    if shutil.which("psql") is None:
        with open(os.environ["SKIP_FILE"], "w") as reason:
            reason.write("psql isn't on the PATH")
        sys.exit(0)

    command = ["psql", "--no-psqlrc", "-qAt", os.environ["DATABASE_URL"]]
    pipes = dict(stdin=subprocess.PIPE, stdout=subprocess.PIPE, stderr=subprocess.STDOUT)
    with subprocess.Popen(command, text=True, **pipes) as process:
        session = Session(process)
        session.run("set lock_timeout = '60s'")
        yield session


class Session:
    def __init__(self, process):
        self.process = process

    def send(self, statement):
        """Returns the statement's SQLSTATE, and its rows or its error as text."""
        self.process.stdin.write(f"{statement};\n\\echo ended :SQLSTATE\n")
        self.process.stdin.flush()
        lines = []
        for line in self.process.stdout:
            if line.startswith("ended "):
                return line.split()[1], "".join(lines).strip()
            lines.append(line)
        raise AssertionError("psql stopped: " + "".join(lines))

    def run(self, statement):
        state, text = self.send(statement)
        assert state == OK, (statement, text)
        return text

    def wait_until_blocking(self, call, waiters=1):
        """Returns once that many wait for this session, or behind one that does.

        `call` mustn't end first.
        """
        assert self.comes_to_block(call, waiters), ("it didn't wait", call.result())

    def comes_to_block(self, call, waiters):
        """Like wait_until_blocking, but returns False if `call` ends first."""
        deadline = time.monotonic() + 60
        waiting = """
            with recursive queue (pid) as (
              select pg_backend_pid()
              union select waiter.pid from pg_locks waiter, queue
              where not granted and queue.pid = any(pg_blocking_pids(waiter.pid)))
            select count(*) - 1 from queue"""
        while int(self.run(waiting)) < waiters:
            if call.done():
                return False
            assert time.monotonic() < deadline
            time.sleep(0.01)
        return True
