"""Starts the built server and calls it, for the scripts in test/."""
import contextlib
import http.client
import json
import os
import secrets
import subprocess
import time

ADMIN = secrets.token_hex(16)


@contextlib.contextmanager
def serve(port, schema=None):
    settings = dict(os.environ, PORT=str(port), ADMIN_TOKEN=ADMIN)
    if schema:
        separator = "&" if "?" in settings["DATABASE_URL"] else "?"
        settings["DATABASE_URL"] += f"{separator}schema={schema}"
    with open(f"server-{port}.log", "w") as log:
        process = subprocess.Popen([os.environ["PROGRAM"]], env=settings, stderr=log)
    try:
        deadline = time.monotonic() + 60
        while not is_up(port):
            assert process.poll() is None and time.monotonic() < deadline, open(log.name).read()
            time.sleep(0.05)
        yield Server(port, schema)
    finally:
        process.terminate()
        process.wait()


def is_up(port):
    try:
        return Server(port).send("", "GET", "/healthz")[0] == 200
    except OSError:
        return False


class Server:
    def __init__(self, port, schema=None):
        self.port, self.schema = port, schema

    def connect(self):
        return contextlib.closing(http.client.HTTPConnection("127.0.0.1", self.port, 60))

    def send(self, token, method, path, body=None, key=None):
        headers = {"content-type": "application/json"}
        if token:
            headers["authorization"] = f"Bearer {token}"
        if key:
            headers["idempotency-key"] = key
        sent = None if body is None else json.dumps(body, ensure_ascii=False).encode()
        with self.connect() as link:
            link.request(method, path, sent, headers)
            reply = link.getresponse()
            text = reply.read()
        is_json = "json" in reply.getheader("content-type", "")
        return reply.status, json.loads(text) if is_json else text

    @contextlib.contextmanager
    def hold_back_last_byte(self, token, method, path, body):
        """Sends the rest, and gives a function that sends that byte and returns the status."""
        sent = json.dumps(body).encode()
        with self.connect() as link:
            link.putrequest(method, path)
            link.putheader("authorization", f"Bearer {token}")
            link.putheader("content-type", "application/json")
            link.putheader("content-length", len(sent))
            link.endheaders(sent[:-1])
            time.sleep(0.2)  # Time to be signed in.

            def finish():
                link.send(sent[-1:])
                return link.getresponse().status

            yield finish

    def call(self, token, method, path, body=None, key=None):
        status, reply = self.send(token, method, path, body, key)
        assert 200 <= status < 300, (method, path, status, reply)
        return reply
