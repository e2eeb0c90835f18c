"""A project's people, and the requests that they make."""
import dataclasses

from .register import ADMIN, Server

EVERY_ROLE = ["manager", "drafter", "checker", "recipient"]
FILE = {"file_location": "deck.pdf", "file_sha256": "0" * 64}


@dataclasses.dataclass(frozen=True)
class Member:
    """Someone at work in one project. Their paths are relative to it."""

    server: Server
    project: str
    id: int
    token: str

    def through(self, server):
        """The same person, calling another copy of the server."""
        return dataclasses.replace(self, server=server)

    def send(self, method, path, body=None):
        """Returns the status and the reply, as try_to_issue does. The rest fail on a refusal."""
        return self.server.send(self.token, method, self.project + path, body)

    def try_to_issue(self, revisions, recipients):
        return self.send("POST", "/transmittals", new_transmittal(revisions, recipients))

    def call(self, method, path, body=None, key=None):
        return self.server.call(self.token, method, self.project + path, body, key)

    def get(self, path):
        return self.call("GET", path)

    def post(self, path, body=None, key=None):
        return self.call("POST", path, body, key)

    def add(self, path, body):
        status, reply = self.send("POST", path, body)
        assert status == 201, (path, status, reply)
        return reply

    def add_sheet(self, number, title="Deck"):
        return self.add("/sheets", {"number": number, "title": title})["id"]

    def register(self, sheet, label, **fields):
        return self.add(f"/sheets/{sheet}/revisions", {"label": label, **FILE, **fields})["id"]

    def approve(self, revision, **fields):
        return self.add(f"/revisions/{revision}/check", {"verdict": "approved", **fields})

    def issue(self, revisions, recipients):
        return self.add("/transmittals", new_transmittal(revisions, recipients))["id"]

    def acknowledge(self, package):
        return self.post(f"/inbox/{package}/acknowledgment")

    def set_roles(self, *roles):
        path = f"/admin{self.project}/members/{self.id}"
        self.server.call(ADMIN, "PUT", path, dict.fromkeys(roles, True))


def ids_of(members):
    return [member.id for member in members]


def new_transmittal(revisions, recipients):
    return {"subject": "Plans", "revision_ids": revisions, "recipient_ids": ids_of(recipients)}


class Team:
    """A new project with a manager, a drafter, a checker and that many recipients.

    Rae is the first recipient. Every account has the project's name, since scripts go by ids.
    """

    def __init__(self, server, recipients=1, name="Bridge"):
        self.server, self.name = server, name
        self.id = server.call(ADMIN, "POST", "/admin/projects", {"name": name})["id"]
        self.path = f"/projects/{self.id}"
        self.manager, self.drafter, self.checker = map(self.hire, ["manager", "drafter", "checker"])
        self.recipients = [self.hire("recipient") for _ in range(recipients)]
        self.rae = self.recipients[0]

    def hire(self, *roles):
        account = self.server.call(ADMIN, "POST", "/admin/accounts", {"name": self.name})["id"]
        token = self.server.call(ADMIN, "POST", f"/admin/accounts/{account}/token")["token"]
        return self.admit(Member(self.server, self.path, account, token), *roles)

    def admit(self, person, *roles):
        """Gives roles here to someone who may be another project's, and returns this member."""
        member = dataclasses.replace(person, project=self.path)
        member.set_roles(*roles)
        return member

    def release(self, sheet, label):
        """Registers a revision, has it approved, and returns its id."""
        revision = self.drafter.register(sheet, label)
        self.checker.approve(revision)
        return revision
