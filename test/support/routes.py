"""Calls each of a large project's routes."""
import itertools

from .team import FILE

names = (f"X{n}" for n in itertools.count())


def call_distribution_routes(server, project):
    def call(method, path, body=None):
        drafter = project.tokens[project.drafter]
        return server.call(drafter, method, f"{project.path}/distribution{path}", body)

    sheet = call("GET", "")["items"][0]["sheet_id"]
    for query in ["state=stopped", f"sheet_id={sheet}", f"recipient_id={project.people[-1]}"]:
        call("GET", f"?{query}")
    call("POST", "/stops", {"recipient_id": project.people[0], "sheet_ids": [sheet]})
    call("POST", "/stops", {"recipient_id": project.people[1]})
    assert call("POST", "/catch-ups", {"subject": "Plans"})["transmittals"]


def call_other_routes(server, project, current):
    def call(token, method, path, body=None):
        return server.call(token, method, project.path + path, body)

    manager, recipient = project.manager, project.tokens[project.people[0]]
    drafter, checker = project.tokens[project.drafter], project.tokens[project.checker]
    sheet = call(manager, "GET", "/sheets")["items"][0]
    package = call(recipient, "GET", "/inbox")["items"][0]["id"]
    for path in [
        "/members",
        f"/sheets/{sheet['id']}",
        f"/sheets/{sheet['id']}/revisions",
        f"/revisions/{sheet['current_revision_id']}",
        "/pending-revisions",
        "/transmittals",
        f"/transmittals/{package}",
        f"/transmittals/{package}/acknowledgments",
        "/superseded-acknowledgments",
    ]:
        call(manager, "GET", path)
    call(recipient, "GET", f"/inbox/{package}")
    call(recipient, "POST", f"/inbox/{package}/acknowledgment")

    body = {"subject": "Plans", "revision_ids": current, "recipient_ids": project.people}
    call(drafter, "POST", "/transmittals", body)
    added = call(drafter, "POST", "/sheets", {"number": next(names), "title": "Pier"})["id"]
    call(drafter, "PATCH", f"/sheets/{sheet['id']}", {"number": next(names), "title": "Deck"})
    revision = call(drafter, "POST", f"/sheets/{added}/revisions", {"label": "A", **FILE})["id"]
    call(checker, "POST", f"/revisions/{revision}/check", {"verdict": "approved"})
