// Each test plays a scene in two worlds that differ in a secret, and an outsider then calls every
// route. Their replies have to be the same, byte for byte.
//
// Ids and transmittal numbers are counters, so a gap does tell how many were issued (NOTES.md). A
// secret that uses one up therefore comes last in its scene, or uses as many in both worlds.
import json
import keys
import server/scenarios { Reply }
import server/two_worlds
import ./access { Roles }
import ./helpers { Member, Team, add_team, test_keys, with_server }

with scenarios
with Keys, keys.KeyChecks = test_keys()

// Rae and Sam have both been sent `package`, which has `shared`. Nobody has been sent `unsent`.
data Scene { team: Team, shared: Int, unsent: Int, package: Int }

fn set_up(name: Str = "bridge") -> Scene {
  team = add_team(name)
  ids = ["S-1", "S-2"].map(number => team.release(team.drafter.add_sheet(number).int_at("id"), "A"))
  package = team.drafter.issue([ids[0]], [team.rae.id(), team.sam.id()]).int_at("id")
  Scene { team, shared: ids[0], unsent: ids[1], package }
}

// Sends a package, and has its first recipient acknowledge it.
fn deliver(team: Team, subject: Str, revisions: [Int], to: [Member]) -> Reply {
  body = json.object()
    .put("subject", subject)
    .put("note", "About the {subject}")
    .put("revision_ids", revisions)
    .put("recipient_ids", to.map(member => member.id()))
  issued = team.drafter.post("/transmittals", body.finish())
  expect to[0].acknowledge(issued.int_at("id")).status() == 200
  issued
}

// Sam asks for someone else's package by its id.
fn pry(team: Team, package: Int) {
  expect team.sam.get("/inbox/{package}").status() == 404
  expect team.sam.acknowledge(package).status() == 404
}

test "a recipient can't tell what's in someone else's package, or who was sent it" {
  set_time_limit(5m)
  two_worlds.run(with_server, worlds => {
    Scene { team, shared, unsent, package } = set_up()
    hidden = worlds.secretly_either(
      owner: team.rae.person.client,
      outsiders: [team.sam.person.client],
      () => deliver(team, "tender", [shared], [team.rae]),
      () => deliver(team, "dispute", [unsent, shared], [team.tom, team.rae]),
    )
    pry(team, hidden.int_at("id"))

    // Sam's own packages are on both sides of it.
    _ = deliver(team, "reissue", [shared], [team.sam])
    _ = team.sam.acknowledge(package)
    worlds.also_get(["/projects/:project/inbox?limit=1"])
  })
}

test "a recipient can't tell someone else's package from one that doesn't exist" {
  set_time_limit(5m)
  two_worlds.run(with_server, worlds => {
    Scene { team, unsent, .. } = set_up()
    hidden = worlds.secretly(
      owner: team.rae.person.client,
      outsiders: [team.sam.person.client],
      () => deliver(team, "tender", [unsent], [team.rae]),
    )
    pry(team, hidden.int_at("id"))
    worlds.also_get(["/projects/:project/inbox?limit=1"])
  })
}

test "a recipient can't tell who else was sent their package, or has acknowledged it" {
  set_time_limit(5m)
  two_worlds.run(with_server, worlds => {
    Scene { team, unsent, .. } = set_up()
    to = [team.rae.id(), team.sam.id()]
    _ = worlds.secretly_either(
      owner: team.rae.person.client,
      outsiders: [team.sam.person.client],
      () => team.rae.acknowledge(team.drafter.issue([unsent], to).int_at("id")),
      () => team.drafter.issue([unsent], [team.sam.id()]),
    )
  })
}

test "a recipient can't tell that a revision in their package has been superseded" {
  set_time_limit(5m)
  two_worlds.run(with_server, worlds => {
    team = set_up().team
    newer = team.drafter.register(1, "B").int_at("id")
    _ = worlds.secretly(
      owner: team.checker.person.client,
      outsiders: [team.sam.person.client],
      () => team.checker.decide(newer, "approved"),
    )
  })
}

test "another project's people can't tell what this one has sent" {
  set_time_limit(5m)
  two_worlds.run(with_server, worlds => {
    Scene { team, shared, unsent, .. } = set_up()
    other = set_up("tunnel").team
    every_role = Roles { manager: true, drafter: true, checker: true, recipient: true }
    helpers.set_roles(other.sam.project, other.sam.person, every_role)
    _ = worlds.secretly_either(
      owner: team.manager.person.client,
      outsiders: [other.sam.person.client],
      () => deliver(team, "tender", [shared], [team.rae]),
      () => deliver(team, "dispute", [unsent, shared], [team.sam, team.rae]),
    )
  })
}
