// Starts the real server beside an empty database, on a simulated network and clock.
import codec
import json
import keys { FakeKeys }
import sha256
import sql
import time
import server/db { Schema }
import server/scenarios { Reply, TestClient, as_user }
import server/test_db
import ./access { Roles }
import ./database
import ./main

const admin_token: Str = "the admin's token for tests"

// The test database accepts any client, so its password is empty.
pub fn test_keys() -> FakeKeys {
  FakeKeys.with_keys([("DATABASE_URL", "".bytes), ("ADMIN_TOKEN", admin_token.bytes)])
}

pub fn with_server(scene: fn()) { test_db.run(main.main, database.Migrations.steps, scene) }

pub fn with_token(name: Str, token: Str) -> TestClient {
  as_user(name).with_header("authorization", "Bearer {token}")
}

pub fn admin() -> TestClient { with_token("admin", admin_token) }

pub fn time_at(reply: Reply, field: Str) -> Moment {
  time.parse(reply.text_at(field)) else panic("it is a time")
}

// ## People and their requests

pub data Person { id: Int, client: TestClient }

pub fn add_person(name: Str) -> Person {
  id = admin().post("/admin/accounts", json.object().put("name", name).finish()).int_at("id")
  sign_in(id, name)
}

// Has the administrator give that account a new token.
pub fn sign_in(id: Int, name: Str) -> Person {
  token = admin().post("/admin/accounts/{id}/token", "").text_at("token")
  Person { id, client: with_token(name, token) }
}

pub fn add_project(name: Str) -> Int {
  admin().post("/admin/projects", json.object().put("name", name).finish()).int_at("id")
}

pub fn set_roles(project: Int, person: Person, roles: Roles) {
  reply = admin().put("/admin/projects/{project}/members/{person.id}", json.encode(roles))
  expect reply.status() == 204
}

// A person at work in one project. Their paths are relative to it.
pub data Member { person: Person, project: Int }

pub fn add_member(project: Int, name: Str, roles: Roles) -> Member {
  person = add_person(name)
  set_roles(project, person, roles)
  Member { person, project }
}

pub fn Member.id(self) -> Int { @person.id }
pub fn Member.get(self, path: Str) -> Reply { @person.client.get("/projects/{@project}{path}") }

pub fn Member.post(self, path: Str, body: Str) -> Reply {
  @person.client.post("/projects/{@project}{path}", body)
}

pub fn Member.add_sheet(self, number: Str) -> Reply {
  @post(
    "/sheets",
    json.object().put("number", number).put("title", "{@person.client.name}'s plan").finish(),
  )
}

pub fn Member.patch(self, path: Str, body: Str) -> Reply {
  @person.client.patch("/projects/{@project}{path}", body)
}

pub fn Member.correct(self, sheet: Int, number: Str? = none, title: Str? = none) -> Reply {
  var body = json.object()
  if number is some(text) { body = body.put("number", text) }
  if title is some(text) { body = body.put("title", text) }
  @patch("/sheets/{sheet}", body.finish())
}

// `file` stands for the drawing's contents. Without it, each revision has a file of its own.
pub fn Member.register(self, sheet: Int, label: Str, file: Str? = none) -> Reply {
  location = "vault/{@person.client.name}/{sheet}-{label}.pdf"
  body = json.object()
    .put("label", label)
    .put("file_location", location)
    .put("file_sha256", codec.hex(sha256.sha256(file else location)))
  @post("/sheets/{sheet}/revisions", body.finish())
}

pub fn Member.decide(self, revision: Int, verdict: Str) -> Reply {
  @post("/revisions/{revision}/check", json.object().put("verdict", verdict).finish())
}

pub fn Member.issue(self, revisions: [Int], recipients: [Int]) -> Reply {
  body = json.object()
    .put("subject", "From {@person.client.name}")
    .put("revision_ids", revisions)
    .put("recipient_ids", recipients)
  @post("/transmittals", body.finish())
}

pub fn Member.acknowledge(self, transmittal: Int) -> Reply {
  @post("/inbox/{transmittal}/acknowledgment", "")
}

pub fn Member.catch_up(self, recipients: [Int]? = none, sheets: [Int]? = none) -> Reply {
  var body = json.object().put("subject", "From {@person.client.name}")
  if recipients is some(ids) { body = body.put("recipient_ids", ids) }
  if sheets is some(ids) { body = body.put("sheet_ids", ids) }
  @post("/distribution/catch-ups", body.finish())
}

pub fn Member.stop(self, recipient: Int, sheets: [Int]? = none) -> Reply {
  var body = json.object().put("recipient_id", recipient)
  if sheets is some(ids) { body = body.put("sheet_ids", ids) }
  @post("/distribution/stops", body.finish())
}

pub fn Member.with_key(self, key: Str) -> Member {
  client = @person.client.with_header("idempotency-key", key)
  Member { person: Person { id: @id(), client }, project: @project }
}

// ## The team
// A test that needs a project at work starts from these people. The first three each have just the
// role that they're named for. Rae, Sam, Tom and Uma are recipients, and Eli and Fay both draft and
// check.

pub data Team {
  manager: Member,
  drafter: Member,
  checker: Member,
  rae: Member,
  sam: Member,
  tom: Member,
  uma: Member,
  eli: Member,
  fay: Member,
}

// In a database's first project, these have the ids 1 to 9.
const cast: List<(Text, Roles)> = [
  ("Max", Roles { manager: true }),
  ("Dee", Roles { drafter: true }),
  ("Cho", Roles { checker: true }),
  ("Rae", Roles { recipient: true }),
  ("Sam", Roles { recipient: true }),
  ("Tom", Roles { recipient: true }),
  ("Uma", Roles { recipient: true }),
  ("Eli", Roles { drafter: true, checker: true }),
  ("Fay", Roles { drafter: true, checker: true }),
]

fn team_of(members: [Member]) -> Team {
  [manager, drafter, checker, rae, sam, tom, uma, eli, fay] = members else panic("there are nine")
  Team { manager, drafter, checker, rae, sam, tom, uma, eli, fay }
}

// Starts the server with the team already in project 1. That takes no requests, which leaves a
// simulation more time for its faults.
pub fn with_team(scene: fn(Team)) { with_saved_team(database.Migrations.steps, [], scene) }

// The same, on a database that has had only these migrations, and then these further rows.
pub fn with_saved_team(steps: [db.Step], rows: [Sql], scene: fn(Team)) {
  var inserts: List<Sql> = ["insert into project (name) values ('Bridge')"]
  var members = List<Member>()
  for (name, roles) in cast {
    (id, token) = (members.size + 1, "{name}-token-for-tests")
    inserts.push("""
      with added as (
        insert into account (name, token_hash) values ({name}, {sha256.sha256(token)}) returning id)
      insert into member
      select 1, id, {roles.manager}, {roles.drafter}, {roles.checker}, {roles.recipient} from added
      """)
    members.push(Member { person: Person { id, client: with_token(name, token) }, project: 1 })
  }

  inserts.extend(rows)
  test_db.run(main.main, steps, inserts: inserts, () => scene(team_of(members)))
}

// Has the administrator add a project with a team of its own, whose names are as in "tunnel-Dee".
pub fn add_team(name: Str) -> Team {
  project = add_project(name)
  team_of(cast.map(((person, roles)) => add_member(project, "{name}-{person}", roles)))
}

// Registers a revision, has it approved, and returns its id.
pub fn Team.release(self, sheet: Int, label: Str) -> Int {
  id = @drafter.register(sheet, label).int_at("id")
  expect @checker.decide(id, "approved").status() == 201
  id
}

// ## Another program

// Sends a statement straight to the database, as a faulty route or another program might.
pub fn database_accepts(statement: Sql) -> Bool {
  with db.Pool = db.new_pool(), db.Db = test_db.of_scene() {
    db.transaction(tx => tx.execute(db.unchecked(statement))) catch e {
      // A slip in the statement isn't a refusal. These are the codes for a constraint or a rule.
      expect e.code.starts_with("23")
      return false
    }
  }

  true
}

pub fn Member.can_approve_in_database(self, revision: Int) -> Bool {
  database_accepts(
    "insert into revision_check values ({@project}, {revision}, 'approved', '', {@id()})"
  )
}
