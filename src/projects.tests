import keys
import server/scenarios
import ./helpers { add_member, admin, test_keys, with_server }

with scenarios
with Keys, keys.KeyChecks = test_keys()

test "people see only the projects in which they have a role" {
  with_server(() => {
    (bridge, tunnel) = (helpers.add_project("Bridge"), helpers.add_project("Tunnel"))
    ann = add_member(bridge, "ann", Roles { drafter: true })
    expect ann.person.client.get("/projects").json_at("items") == `[{"id":1,"name":"Bridge"}]`
    expect admin().get("/admin/projects").int_at("items.size") == 2
    expect ann.get("/members").status() == 200
    expect ann.person.client.get("/projects/{tunnel}/members").status() == 404

    helpers.set_roles(bridge, ann.person, Roles {})
    expect ann.get("/members").status() == 404
    expect ann.person.client.get("/projects").int_at("items.size") == 0
  })
}

test "the office sees who is in the project, and a recipient doesn't" {
  with_server(() => {
    project = helpers.add_project("Bridge")
    ann = add_member(project, "ann", Roles { drafter: true, checker: true })
    rae = add_member(project, "rae", Roles { recipient: true })
    _ = add_member(helpers.add_project("Tunnel"), "tom", Roles { manager: true })
    expect rae.get("/members").status() == 403

    listed = ann.get("/members")
    expect listed.int_at("items.size") == 2 and listed.text_at("items.1.name") == "rae"
    expect listed.json_at("items.0.roles")
      == `{"manager":false,"drafter":true,"checker":true,"recipient":false}`
    expect admin().get("/admin/projects/{project}/members").body == listed.body

    // The history names people who have left, so they're still listed.
    helpers.set_roles(project, rae.person, Roles {})
    expect ann.get("/members").text_at("items.1.name") == "rae"
  })
}

test "only the administrator gives roles, and holds none" {
  with_server(() => {
    max = add_member(helpers.add_project("Bridge"), "max", Roles { manager: true })
    body = `{"checker":true}`
    expect max.person.client.put("/admin/projects/1/members/1", body).status() == 403
    expect admin().put("/admin/projects/9/members/1", body).status() == 404
    expect admin().put("/admin/projects/1/members/9", body).status() == 404
    expect admin().put("/admin/projects/1/members/1", `{"owner":true}`).status() == 400
    expect admin().get("/projects/1/members").status() == 404
    expect admin().get("/projects").status() == 403
  })
}
