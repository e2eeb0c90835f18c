"""Reaches the server's database as another program would, through psql."""
import contextlib
import os
import shutil
import subprocess
import sys
import time

OK = "00000"


@contextlib.contextmanager
def connect():
    if shutil.which("psql") is None:
        with open(os.environ["SKIP_FILE"], "w") as reason:
            reason.write("psql isn't on the PATH")
        sys.exit(0)

    command = ["psql", "--no-psqlrc", "-qAt", os.environ["DATABASE_URL"]]
    pipes = dict(stdin=subprocess.PIPE, stdout=subprocess.PIPE, stderr=subprocess.STDOUT)
    with subprocess.Popen(command, text=True, **pipes) as process:
        session = Session(process)
        session.run("set lock_timeout = '60s'")
        yield session


class Session:
    def __init__(self, process):
        self.process = process

    def send(self, statement):
        """Returns the statement's SQLSTATE, and its rows or its error as text."""
        self.process.stdin.write(f"{statement};\n\\echo ended :SQLSTATE\n")
        self.process.stdin.flush()
        lines = []
        for line in self.process.stdout:
            if line.startswith("ended "):
                return line.split()[1], "".join(lines).strip()
            lines.append(line)
        raise AssertionError("psql stopped: " + "".join(lines))

    def run(self, statement):
        state, text = self.send(statement)
        assert state == OK, (statement, text)
        return text

    def wait_until_blocking(self, call):
        """Returns once something waits for a lock of this session's. `call` mustn't end first."""
        deadline = time.monotonic() + 60
        waiting = """
            select count(*) from pg_locks
            where not granted and pg_backend_pid() = any(pg_blocking_pids(pid))"""
        while self.run(waiting) == "0":
            assert not call.done(), ("it didn't wait", call.result())
            assert time.monotonic() < deadline
            time.sleep(0.01)
