// Tests of the whole server: who can reach what, races and faults.
import keys
import sql
import tasks
import server/access_test { Customer }
import server/db { Schema }
import server/request_search
import server/scenarios
import server/test_db
import ./access { Roles }
import ./helpers { add_member, add_team, admin, test_keys, time_at, with_team }

with scenarios
with Keys, keys.KeyChecks = test_keys()

// The generated requests tell ids apart by their values, so each table gets its own range.
fn with_distinct_ids(scene: fn()) {
  ranges: Sql = """
    select setval('project_id_seq', 1000), setval('account_id_seq', 2000),
      setval('sheet_id_seq', 3000), setval('revision_id_seq', 4000),
      setval('transmittal_id_seq', 5000)
    """
  test_db.run(main, database.Migrations.steps, inserts: [ranges], scene)
}

// Leaves a project with something for each route to show or do.
fn set_up_project(name: Str) -> Customer {
  team = add_team(name)
  (project, rae, sam) = (team.manager.project, team.rae.id(), team.sam.id())
  spare = add_member(project, "{name}-spare", Roles { manager: true, recipient: true })
  (shared_sheet, private_sheet) =
    (team.drafter.add_sheet("S-1").int_at("id"), team.drafter.add_sheet("S-2").int_at("id"))
  first = team.drafter.issue([team.release(shared_sheet, "A")], [rae, sam, spare.id()]).int_at("id")
  for recipient in [team.rae, spare] { _ = recipient.acknowledge(first) }
  current = [team.release(shared_sheet, "B"), team.release(private_sheet, "A")]
  _ = team.drafter.issue(current, [rae, spare.id()])
  _ = team.drafter.register(shared_sheet, "C")
  page = team.manager.get("/superseded-acknowledgments?limit=1")
  _ = team.manager.get("/superseded-acknowledgments?after={page.text_at("next")}")

  (manager, drafter) = (team.manager.person.client, team.drafter.person.client)
  (checker, outsider) = (team.checker.person.client, team.sam.person.client)
  Customer {
    people: [drafter, checker, manager, team.rae.person.client, outsider],
    staff: [admin()],
    staff_only: ["/admin/*"],
    refused: [
      (outsider, "/projects/:project/* except /projects/:project/inbox/*"),
      (manager, "POST /projects/:project/*"),
      (manager, "PATCH /projects/:project/*"),
    ],
    never_sees: [
      ([outsider], "select file_location from revision where sheet_id = {private_sheet}"),
      ([outsider], "select name from account where id = {rae}"),
    ],
    never_changes: [
      (
        [drafter, checker, manager, outsider],
        "select * from acknowledgment where recipient_id = {rae}",
      ),
      ([drafter, manager, outsider], "select * from revision_check"),
      ([checker, manager, outsider], "select * from sheet"),
      ([drafter, checker, manager, outsider], "select * from member"),
    ],
    leavers: [
      (
        spare.person.client,
        admin().new_request("PUT", "/admin/projects/{project}/members/{spare.id()}", `{}`),
      ),
    ],
  }
}

// This finds each route by itself, including any that's added later. It can't try each role on a
// request that works only once, such as a check, so access.tests does.
test "each route keeps projects apart, and each role in its place" {
  set_time_limit(10m)
  access_test.run(with_distinct_ids, set_up_project, read_rows: test_db.rows)
}

test "no generated request gets a 500" (seed: request_search.Seed) {
  set_time_limit(10m)
  request_search.run(with_distinct_ids, seed, set_up_project)
}

test "a transmittal that's retried goes out once and whole, whatever fails" {
  set_time_limit(5m)
  with_team(team => {
    revision = team.release(team.drafter.add_sheet("S-1").int_at("id"), "A")
    drafter = team.drafter.with_key("k")
    to = [team.rae.id(), team.sam.id()]

    _ = simulate(() => drafter.issue([revision], to))
    id = drafter.issue([revision], to).int_at("id")
    expect team.manager.get("/transmittals").int_at("items.size") == 1
    issued = team.manager.get("/transmittals/{id}")
    expect issued.int_at("items.size") == 1 and issued.int_at("recipients.size") == 2
  })
}

test "a transmittal that races an approval either comes first or is refused" {
  set_time_limit(5m)
  with_team(team => {
    sheet = team.drafter.add_sheet("S-1").int_at("id")
    (a, b) = (team.release(sheet, "A"), team.drafter.register(sheet, "B").int_at("id"))
    to = [team.rae.id()]

    // This is about the order of the requests' steps. The test above has the faults.
    (approval, transmittals) = simulate(
      only: [],
      () => tasks.all(
        () => team.checker.decide(b, "approved"),
        () => tasks.map_index(2, i => team.drafter.issue([[a, b][i]], to)),
      ),
    )

    approved_at = time_at(approval, "checked_at")
    for i, reply in transmittals {
      if reply.status() == 201 {
        issued_at = time_at(reply, "issued_at")
        expect if i == 0 { issued_at <= approved_at } else { issued_at >= approved_at }
      } else {
        expect reply.status() == 409 and reply.text_at("code") == "not_current"
      }
    }
  })
}
