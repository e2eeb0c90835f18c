"""Has a valid request for each of a project's writes."""
from .team import EVERY_ROLE, FILE, Team, new_transmittal

METHODS = {"correction": "PATCH"}


class Scene(Team):
    """A new project in which Eve may make every write. `eve` may be another project's member."""

    def __init__(self, server, eve=None):
        super().__init__(server)
        self.eve = self.admit(eve, *EVERY_ROLE) if eve else self.hire(*EVERY_ROLE)
        dee, rae = self.drafter, self.rae

        sheet = dee.add_sheet("S-1")
        a, b = self.release(sheet, "A"), dee.register(sheet, "B")
        package = dee.issue([a], [rae, self.eve])

        # Rae lacks B of another sheet.
        other = dee.add_sheet("S-9")
        dee.issue([self.release(other, "A")], [rae])
        self.release(other, "B")

        # These all succeed if they're sent last first.
        self.writes = {
            "sheet": ("/sheets", {"number": "S-2", "title": "Pier"}),
            "revision": (f"/sheets/{sheet}/revisions", {"label": "C", **FILE}),
            "revision_check": (f"/revisions/{b}/check", {"verdict": "approved"}),
            "transmittal": ("/transmittals", new_transmittal([a], [rae, self.eve])),
            "acknowledgment": (f"/inbox/{package}/acknowledgment", {}),
            "stop": ("/distribution/stops", {"recipient_id": rae.id, "sheet_ids": [sheet]}),
            "catch-up": ("/distribution/catch-ups", {"subject": "Rail"}),
            "correction": (f"/sheets/{sheet}", {"title": "Corrected"}),
        }
