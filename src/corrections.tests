// Drafters correct a sheet's number and title, and what has already gone out stays as it was.
import json { Json }
import keys
import sql
import tasks
import server/db { Schema }
import server/scenarios { Reply }
import server/test_db
import ./access { Roles }
import ./database
import ./helpers { Member, add_member, add_project, add_team, old_member, test_keys, with_server }
import ./main
import ./trial { lines, s1, s2, with_trial }

with scenarios
with Keys, keys.KeyChecks = test_keys()

// Dee and Eli draft, Cho checks and manages, and Rae receives.
data Job { dee: Member, eli: Member, cho: Member, rae: Member }

// The ids of S-110 "Dek plan" and S-102 "Piers", and of their approved revisions.
const deck = 1
const piers = 2
const deck_a = 1
const piers_a = 2

fn with_job(scene: fn(Job)) {
  with_server(() => {
    project = add_project("Bridge")
    job = Job {
      dee: add_member(project, "Dee", Roles { drafter: true }),
      eli: add_member(project, "Eli", Roles { drafter: true }),
      cho: add_member(project, "Cho", Roles { checker: true, manager: true }),
      rae: add_member(project, "Rae", Roles { recipient: true }),
    }

    expect job.dee.post("/sheets", `{"number":"S-110","title":"Dek plan"}`).int_at("id") == deck
    expect job.dee.post("/sheets", `{"number":"S-102","title":"Piers"}`).int_at("id") == piers
    expect job.release(deck, "A") == deck_a and job.release(piers, "A") == piers_a
    scene(job)
  })
}

fn Job.release(self, sheet: Int, label: Str) -> Int {
  id = @dee.register(sheet, label).int_at("id")
  expect @cho.decide(id, "approved").status() == 201
  id
}

// The migrations from before a sheet could be corrected, and the job as it was saved then. Dee had
// sent Rae both sheets, and Rae had acknowledged them.
const old_steps = 33
const old_rows: Sql = """
  insert into account (name) values ('Dee'), ('Eli'), ('Cho'), ('Rae');
  insert into project (name) values ('Bridge');
  insert into member select 1, id, id = 3, id < 3, id = 3, id = 4 from account;
  insert into sheet (project_id, number, title)
  values (1, 'S-110', 'Dek plan'), (1, 'S-102', 'Piers');
  insert into revision
    (project_id, sheet_id, sequence, label, description, file_location, file_sha256, author_id)
  select 1, id, 1, 'A', '', 'deck.pdf', repeat('f', 64), 1 from sheet order by id;
  insert into revision_check select 1, id, 'approved', '', 3 from revision;
  with cover as (
      insert into transmittal
        (project_id, number, subject, note, item_count, recipient_count, issued_by)
      values (1, 1, 'Plans', '', 2, 1, 1)),
    items as (insert into item values (1, 1, 1, 1), (1, 1, 2, 2))
  insert into delivery values (1, 1, 4);
  insert into acknowledgment (project_id, transmittal_id, recipient_id) values (1, 1, 4)
  """

fn with_old_job(scene: fn(Job)) {
  test_db.run(main.main, database.Migrations.steps[..old_steps], inserts: [old_rows], () => {
    scene(Job { dee: old_member(1), eli: old_member(2), cho: old_member(3), rae: old_member(4) })
  })
}

data Sheet is Json { number: Text, title: Text }
data Item is Json { sheet_number: Text, sheet_title: Text }

// The list of sheets, with each as in "S-102 Piers".
fn Job.sheets(self) -> List<Text> {
  json.decode<List<Sheet>>(@cho.get("/sheets").json_at("items"))
    .map(sheet => "{sheet.number} {sheet.title}")
}

// A package's items, in the same form.
fn items(reply: Reply) -> List<Text> {
  json.decode<List<Item>>(reply.json_at("items"))
    .map(item => "{item.sheet_number} {item.sheet_title}")
}

const as_entered: List<Text> = ["S-102 Piers", "S-110 Dek plan"]
const as_corrected: List<Text> = ["S-101 Deck plan", "S-102 Piers"]

fn is_taken(reply: Reply) -> Bool {
  reply.status() == 409 and reply.text_at("code") == "number_taken"
}

// ## The route

fn correct_both_fields(job: Job) {
  reply = job.eli.correct(deck, "S-101", "Deck plan")
  expect reply.status() == 200 and reply.body == job.cho.get("/sheets/{deck}").body
  expect reply.int_at("id") == deck and reply.int_at("current_revision_id") == deck_a
  expect reply.text_at("number") == "S-101" and reply.text_at("title") == "Deck plan"
  expect job.cho.get("/revisions/{deck_a}").text_at("status") == "current"
  expect job.sheets() == as_corrected
}

test "any drafter corrects a sheet's number and title" { with_job(correct_both_fields) }

test "a sheet from before there were corrections can be corrected" {
  with_old_job(correct_both_fields)
}

test "a field that's left out keeps its value, and the sheet goes out as corrected" {
  with_job(job => {
    Job { dee, rae, .. } = job
    expect dee.correct(deck, title: "Deck plan").text_at("number") == "S-110"
    expect dee.correct(deck, number: "S-101").text_at("title") == "Deck plan"

    id = dee.issue([deck_a, piers_a], [rae.id()]).int_at("id")
    expect items(dee.get("/transmittals/{id}")) == as_corrected
    expect items(rae.get("/inbox/{id}")) == as_corrected
    expect lines(dee) == ["Rae S-101 unacknowledged", "Rae S-102 unacknowledged"]
  })
}

test "only a number that another of the project's sheets has is taken" {
  with_job(job => {
    expect is_taken(job.dee.correct(deck, "S-102", "Deck plan"))
    expect job.sheets() == as_entered
    expect job.dee.correct(deck, "S-110").status() == 200
    expect job.dee.correct(deck, "S-110", "Dek plan").status() == 200

    expect add_team("tunnel").drafter.add_sheet("T-1").status() == 201
    expect job.dee.correct(deck, "T-1").status() == 200
  })
}

test "an old number is free at once, so two sheets can swap" {
  with_job(job => {
    dee = job.dee
    for (sheet, number) in [(deck, "X"), (piers, "S-110"), (deck, "S-102")] {
      expect dee.correct(sheet, number).status() == 200
    }

    expect job.sheets() == ["S-102 Dek plan", "S-110 Piers"]
    expect dee.get("/sheets/{deck}").int_at("current_revision_id") == deck_a
    expect dee.get("/sheets/{piers}").int_at("current_revision_id") == piers_a
    expect dee.add_sheet("X").status() == 201 and is_taken(dee.add_sheet("S-110"))
  })
}

test "a bad correction, or one by the wrong person, saves nothing" {
  with_job(job => {
    expect job.dee.patch("/sheets/{deck}", `{}`).status() == 400
    for number in [`"s 101"`, `""`, "null", json.quote("S".repeat(65))] {
      refused = job.dee.patch("/sheets/{deck}", `{"title":"Deck plan","number":` + number + "}")
      expect refused.status() == 400 and refused.text_at("field") == "number"
    }

    for title in [`" "`, "null", json.quote("a".repeat(201))] {
      refused = job.dee.patch("/sheets/{deck}", `{"number":"S-101","title":` + title + "}")
      expect refused.status() == 400 and refused.text_at("field") == "title"
    }

    for other in [job.cho, job.rae] { expect other.correct(deck, "S-101").status() == 403 }
    tunnel = add_team("tunnel").drafter
    foreign = tunnel.add_sheet("T-1")
    for number in ["S-101", "S-102"] {
      expect job.dee.correct(foreign.int_at("id"), number).status() == 404
    }

    expect job.sheets() == as_entered
    expect tunnel.get("/sheets/{foreign.int_at("id")}").body == foreign.body
  })
}

test "a retry gets its first reply, and doesn't undo a later correction" {
  with_job(job => {
    first = job.dee.with_key("k").correct(deck, title: "Deck")
    expect first.text_at("title") == "Deck"
    expect job.eli.correct(deck, title: "Deck plan").status() == 200
    retry = job.dee.with_key("k").correct(deck, title: "Deck")
    expect retry.status() == 200 and retry.body == first.body
    expect job.dee.get("/sheets/{deck}").text_at("title") == "Deck plan"
  })
}

// ## What a correction leaves alone

// Every reply that shows the first transmittal's items.
fn Job.first_package(self) -> List<Reply> {
  [
    @cho.get("/transmittals/1"),
    @cho.get("/transmittals/1/acknowledgments"),
    @rae.get("/inbox/1"),
    @rae.acknowledge(1),
  ]
}

fn expect_first_package_kept(job: Job) {
  before = job.first_package()
  for reply in before { expect items(reply) == as_entered }

  expect job.dee.correct(deck, "S-101", "Deck plan").status() == 200
  second = job.dee.issue([deck_a, piers_a], [job.rae.id()]).int_at("id")
  expect job.dee.correct(piers, "S-110", "Pier details").status() == 200
  expect not helpers.database_accepts("update item set sheet_title = 'Another'")

  for at, reply in job.first_package() { expect reply.body == before[at].body }
  expect items(job.rae.acknowledge(second)) == as_corrected
}

test "a transmittal keeps the numbers, titles and order that it was issued with" {
  with_job(job => {
    expect job.dee.issue([deck_a, piers_a], [job.rae.id()]).status() == 201
    expect job.rae.acknowledge(1).status() == 200
    expect_first_package_kept(job)
  })
}

test "so does one from before there were corrections" { with_old_job(expect_first_package_kept) }

test "lines keep their states and stops, and the report and a catch-up have the new number" {
  with_trial(team => {
    dee = team.drafter
    expect dee.stop(team.tom.id(), [s1]).int_at("stopped") == 1
    _ = dee.register(s1, "C")
    paths = ["/sheets/{s1}/revisions", "/distribution", "/superseded-acknowledgments"]
    before = paths.map(path => team.manager.get(path))

    expect dee.correct(s1, "T-1", "Deck plan").status() == 200
    expect dee.correct(s2, "T-2").status() == 200
    for at, path in paths {
      renamed = before[at].body.replace(`"S-1"`, `"T-1"`).replace(`"S-2"`, `"T-2"`)
      expect team.manager.get(path).body == renamed
    }

    expect team.manager.get("/superseded-acknowledgments").text_at("items.0.sheet_number") == "T-1"
    expect trial.issued(team, dee.catch_up()) == ["3: T-1 B to Rae", "4: S-3 B, T-1 B to Sam"]
  })
}

// ## Faults and races

test "a correction saves both fields or neither, whatever fails" {
  set_time_limit(5m)
  with_job(job => {
    dee = job.dee.with_key("k")
    _ = simulate(() => dee.correct(deck, "S-101", "Deck plan"))
    expect [as_entered, as_corrected].has(job.sheets())
    expect dee.correct(deck, "S-101", "Deck plan").status() == 200
    expect job.sheets() == as_corrected
  })
}

test "of two corrections and a new sheet that race for a number, just one gets it" {
  set_time_limit(5m)
  with_job(job => {
    replies = simulate(only: [], () => tasks.map_index(3, i => match i {
      0 => job.dee.correct(deck, "S-200")
      1 => job.eli.correct(piers, "S-200")
      else => job.dee.add_sheet("S-200")
    }))

    expect replies.count(is_taken) == 2
    winner = replies.find_where(reply => not is_taken(reply)) else panic("there are three")
    expect replies[winner].status() == [200, 200, 201][winner]
    expect job.sheets() == match winner {
      0 => ["S-102 Piers", "S-200 Dek plan"]
      1 => ["S-110 Dek plan", "S-200 Piers"]
      else => as_entered + ["S-200 Dee's plan"]
    }
  })
}

test "corrections of different fields that race are both kept" {
  set_time_limit(5m)
  with_job(job => {
    (one, other) = simulate(
      only: [],
      () => tasks.all(
        () => job.dee.correct(deck, number: "S-101"),
        () => job.eli.correct(deck, title: "Deck plan"),
      ),
    )

    expect one.status() == 200 and other.status() == 200 and job.sheets() == as_corrected
  })
}

test "a transmittal that races a correction has all of it or none, from the start" {
  set_time_limit(5m)
  with_job(job => {
    (correction, accepted) = simulate(
      only: [],
      () => tasks.all(
        () => job.eli.correct(deck, "S-101", "Deck plan"),
        () => job.rae.acknowledge(job.dee.issue([deck_a, piers_a], [job.rae.id()]).int_at("id")),
      ),
    )

    expect correction.status() == 200 and [as_entered, as_corrected].has(items(accepted))
    for reply in job.first_package() { expect items(reply) == items(accepted) }
  })
}
