"""Has a valid request for each of a project's writes."""
from .register import ADMIN

FILE = {"file_location": "deck.pdf", "file_sha256": "0" * 64}
EVERY_ROLE = {"manager": True, "drafter": True, "checker": True, "recipient": True}
METHODS = {"correction": "PATCH"}


class Scene:
    """A new project in which Eve may make every write. `eve` may give her id and token."""

    def __init__(self, server, eve=None):
        self.server = server
        self.path = server.add_project("Bridge")
        _, self.drafter = server.add_member(self.path, "Dee", "drafter")
        self.rae, _ = server.add_member(self.path, "Rae", "recipient")
        self.eve, self.token = eve or server.add_member(self.path, "Eve", "recipient")
        server.call(ADMIN, "PUT", f"/admin{self.path}/members/{self.eve}", EVERY_ROLE)

        sheet = self.add("/sheets", {"number": "S-1", "title": "Deck"})
        a, b = (self.add(f"/sheets/{sheet}/revisions", {"label": each, **FILE}) for each in "AB")
        server.call(self.token, "POST", f"{self.path}/revisions/{a}/check", {"verdict": "approved"})
        cover = {"subject": "Deck", "revision_ids": [a], "recipient_ids": [self.rae, self.eve]}
        package = self.add("/transmittals", cover)

        # Rae lacks B of another sheet.
        other = self.add("/sheets", {"number": "S-9", "title": "Rail"})
        for label in "AB":
            revision = self.add(f"/sheets/{other}/revisions", {"label": label, **FILE})
            check = f"{self.path}/revisions/{revision}/check"
            server.call(self.token, "POST", check, {"verdict": "approved"})
            if label == "A":
                only_rae = {"revision_ids": [revision], "recipient_ids": [self.rae]}
                self.add("/transmittals", {**cover, **only_rae})

        # These all succeed if they're sent last first.
        self.writes = {
            "sheet": ("/sheets", {"number": "S-2", "title": "Pier"}),
            "revision": (f"/sheets/{sheet}/revisions", {"label": "C", **FILE}),
            "revision_check": (f"/revisions/{b}/check", {"verdict": "approved"}),
            "transmittal": ("/transmittals", cover),
            "acknowledgment": (f"/inbox/{package}/acknowledgment", {}),
            "stop": ("/distribution/stops", {"recipient_id": self.rae, "sheet_ids": [sheet]}),
            "catch-up": ("/distribution/catch-ups", {"subject": "Rail"}),
            "correction": (f"/sheets/{sheet}", {"title": "Corrected"}),
        }

    def add(self, path, body):
        return self.server.call(self.drafter, "POST", self.path + path, body)["id"]
