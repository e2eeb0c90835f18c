"""Calls each of a large project's routes."""
import itertools

names = (f"X{n}" for n in itertools.count())


def call_distribution_routes(project):
    dee, people = project.drafter, project.recipients
    sheet = dee.get("/distribution")["items"][0]["sheet_id"]
    for query in ["state=stopped", f"sheet_id={sheet}", f"recipient_id={people[-1].id}"]:
        dee.get(f"/distribution?{query}")
    dee.post("/distribution/stops", {"recipient_id": people[0].id, "sheet_ids": [sheet]})
    dee.post("/distribution/stops", {"recipient_id": people[1].id})
    assert dee.post("/distribution/catch-ups", {"subject": "Plans"})["transmittals"]


def call_other_routes(project, current):
    manager, dee, rae = project.manager, project.drafter, project.rae
    sheet = manager.get("/sheets")["items"][0]
    package = rae.get("/inbox")["items"][0]["id"]
    for path in [
        "/members",
        f"/sheets/{sheet['id']}",
        f"/sheets/{sheet['id']}/revisions",
        f"/revisions/{sheet['current_revision_id']}",
        "/pending-revisions",
        "/transmittals",
        f"/transmittals/{package}",
        f"/transmittals/{package}/acknowledgments",
        "/superseded-acknowledgments",
    ]:
        manager.get(path)
    rae.get(f"/inbox/{package}")
    rae.acknowledge(package)

    dee.issue(current, project.recipients)
    added = dee.add_sheet(next(names))
    dee.call("PATCH", f"/sheets/{sheet['id']}", {"number": next(names), "title": "Deck"})
    project.release(added, "A")
