"""Describes each of a project's writes, for the scripts that try them all."""
import dataclasses

from .team import EVERY_ROLE, FILE, Team, new_transmittal


@dataclasses.dataclass(frozen=True)
class Write:
    """A valid request. It gets `status`, and `table` then has one more row that meets `where`."""

    method: str
    path: str
    body: dict
    status: int
    table: str
    where: str = "true"
    replies_after_commit: bool = False  # as a route that's added by `change_then` does

    @property
    def request(self):
        return self.method, self.path, self.body


class Scene(Team):
    """A new project in which Eve may make every write. `eve` may be another project's member.

    To add a write, give it a line in `writes`. They have to succeed in any order, which
    withdrawn_access.py checks, so give it a sheet of its own if it would spoil another.
    """

    def __init__(self, server, eve=None):
        super().__init__(server)
        self.eve = self.admit(eve, *EVERY_ROLE) if eve else self.hire(*EVERY_ROLE)
        dee, rae = self.drafter, self.rae

        # Rae and Eve have been sent this sheet's current revision.
        sheet = dee.add_sheet("S-1")
        current = self.release(sheet, "A")
        package = dee.issue([current], [rae, self.eve])

        # This one has a revision to check, whose approval would supersede another.
        unsent = dee.add_sheet("S-8")
        self.release(unsent, "A")
        pending = dee.register(unsent, "B")

        # Rae lacks B of this one.
        revised = dee.add_sheet("S-9")
        dee.issue([self.release(revised, "A")], [rae])
        self.release(revised, "B")

        self.writes = {
            "new sheet": Write(
                "POST", "/sheets", {"number": "S-2", "title": "Pier"},
                status=201, table="sheet"),
            "correction": Write(
                "PATCH", f"/sheets/{sheet}", {"title": "Corrected"},
                status=200, table="sheet", where="title = 'Corrected'"),
            "revision": Write(
                "POST", f"/sheets/{sheet}/revisions", {"label": "B", **FILE},
                status=201, table="revision"),
            "check": Write(
                "POST", f"/revisions/{pending}/check", {"verdict": "approved"},
                status=201, table="revision_check"),
            "transmittal": Write(
                "POST", "/transmittals", new_transmittal([current], [rae, self.eve]),
                status=201, table="transmittal"),
            "acknowledgment": Write(
                "POST", f"/inbox/{package}/acknowledgment", {},
                status=200, table="acknowledgment"),
            "stop": Write(
                "POST", "/distribution/stops", {"recipient_id": rae.id, "sheet_ids": [sheet]},
                status=200, table="stop"),
            "catch-up": Write(
                "POST", "/distribution/catch-ups", {"subject": "Rail"},
                status=200, table="transmittal", replies_after_commit=True),
        }
