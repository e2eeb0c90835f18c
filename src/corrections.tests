// Drafters correct a sheet's number and title, and what has already gone out stays as it was.
import json { Json }
import keys
import sql
import tasks
import server/scenarios { Reply }
import ./helpers { Team, add_team, test_keys, with_team }
import ./old_builds { with_upgrade }
import ./trial { lines, s1, s2, with_trial }

with scenarios
with Keys, keys.KeyChecks = test_keys()

// The ids of S-110 "Dek plan" and S-102 "Piers", and of their approved revisions.
const deck = 1
const piers = 2
const deck_a = 1
const piers_a = 2

fn with_two_sheets(scene: fn(Team)) {
  with_team(team => {
    dee = team.drafter
    expect dee.post("/sheets", `{"number":"S-110","title":"Dek plan"}`).int_at("id") == deck
    expect dee.post("/sheets", `{"number":"S-102","title":"Piers"}`).int_at("id") == piers
    expect team.release(deck, "A") == deck_a and team.release(piers, "A") == piers_a
    scene(team)
  })
}

// Those sheets, as they were saved before one could be corrected. Dee had sent Rae both, and Rae
// had acknowledged them.
const old_rows: Sql = """
  insert into sheet (project_id, number, title)
  values (1, 'S-110', 'Dek plan'), (1, 'S-102', 'Piers');
  insert into revision
    (project_id, sheet_id, sequence, label, description, file_location, file_sha256, author_id)
  select 1, id, 1, 'A', '', 'deck.pdf', repeat('f', 64), 2 from sheet order by id;
  insert into revision_check select 1, id, 'approved', '', 3 from revision;
  with cover as (
      insert into transmittal
        (project_id, number, subject, note, item_count, recipient_count, issued_by)
      values (1, 1, 'Plans', '', 2, 1, 2)),
    items as (insert into item values (1, 1, 1, 1), (1, 1, 2, 2))
  insert into delivery values (1, 1, 4);
  insert into acknowledgment (project_id, transmittal_id, recipient_id) values (1, 1, 4)
  """

data Sheet is Json { number: Text, title: Text }
data Item is Json { sheet_number: Text, sheet_title: Text }

// The list of sheets, with each as in "S-102 Piers".
fn listed(team: Team) -> List<Text> {
  json.decode<List<Sheet>>(team.checker.get("/sheets").json_at("items"))
    .map(sheet => "{sheet.number} {sheet.title}")
}

// A package's items, in the same form.
fn items(reply: Reply) -> List<Text> {
  json.decode<List<Item>>(reply.json_at("items"))
    .map(item => "{item.sheet_number} {item.sheet_title}")
}

const as_entered: List<Text> = ["S-102 Piers", "S-110 Dek plan"]
const as_corrected: List<Text> = ["S-101 Deck plan", "S-102 Piers"]

fn is_taken(reply: Reply) -> Bool {
  reply.status() == 409 and reply.text_at("code") == "number_taken"
}

// ## The route

fn correct_both_fields(team: Team) {
  reply = team.eli.correct(deck, "S-101", "Deck plan")
  expect reply.status() == 200 and reply.body == team.checker.get("/sheets/{deck}").body
  expect reply.int_at("id") == deck and reply.int_at("current_revision_id") == deck_a
  expect reply.text_at("number") == "S-101" and reply.text_at("title") == "Deck plan"
  expect team.checker.get("/revisions/{deck_a}").text_at("status") == "current"
  expect listed(team) == as_corrected
}

test "any drafter corrects a sheet's number and title" { with_two_sheets(correct_both_fields) }

test "a sheet from before there were corrections can be corrected" {
  with_upgrade(:before_corrections, [old_rows], correct_both_fields)
}

test "a field that's left out keeps its value, and the sheet goes out as corrected" {
  with_two_sheets(team => {
    (dee, rae) = (team.drafter, team.rae)
    expect dee.correct(deck, title: "Deck plan").text_at("number") == "S-110"
    expect dee.correct(deck, number: "S-101").text_at("title") == "Deck plan"

    id = dee.issue([deck_a, piers_a], [rae.id()]).int_at("id")
    expect items(dee.get("/transmittals/{id}")) == as_corrected
    expect items(rae.get("/inbox/{id}")) == as_corrected
    expect lines(dee) == ["Rae S-101 unacknowledged", "Rae S-102 unacknowledged"]
  })
}

test "only a number that another of the project's sheets has is taken" {
  with_two_sheets(team => {
    expect is_taken(team.drafter.correct(deck, "S-102", "Deck plan"))
    expect listed(team) == as_entered
    expect team.drafter.correct(deck, "S-110").status() == 200
    expect team.drafter.correct(deck, "S-110", "Dek plan").status() == 200

    expect add_team("tunnel").drafter.add_sheet("T-1").status() == 201
    expect team.drafter.correct(deck, "T-1").status() == 200
  })
}

test "an old number is free at once, so two sheets can swap" {
  with_two_sheets(team => {
    dee = team.drafter
    for (sheet, number) in [(deck, "X"), (piers, "S-110"), (deck, "S-102")] {
      expect dee.correct(sheet, number).status() == 200
    }

    expect listed(team) == ["S-102 Dek plan", "S-110 Piers"]
    expect dee.get("/sheets/{deck}").int_at("current_revision_id") == deck_a
    expect dee.get("/sheets/{piers}").int_at("current_revision_id") == piers_a
    expect dee.add_sheet("X").status() == 201 and is_taken(dee.add_sheet("S-110"))
  })
}

test "a bad correction, or one by the wrong person, saves nothing" {
  with_two_sheets(team => {
    expect team.drafter.patch("/sheets/{deck}", `{}`).status() == 400
    for number in [`"s 101"`, `""`, "null", json.quote("S".repeat(65))] {
      refused =
        team.drafter.patch("/sheets/{deck}", `{"title":"Deck plan","number":` + number + "}")
      expect refused.status() == 400 and refused.text_at("field") == "number"
    }

    for title in [`" "`, "null", json.quote("a".repeat(201))] {
      refused = team.drafter.patch("/sheets/{deck}", `{"number":"S-101","title":` + title + "}")
      expect refused.status() == 400 and refused.text_at("field") == "title"
    }

    for other in [team.manager, team.checker, team.rae] {
      expect other.correct(deck, "S-101").status() == 403
    }

    tunnel = add_team("tunnel").drafter
    foreign = tunnel.add_sheet("T-1")
    for number in ["S-101", "S-102"] {
      expect team.drafter.correct(foreign.int_at("id"), number).status() == 404
    }

    expect listed(team) == as_entered
    expect tunnel.get("/sheets/{foreign.int_at("id")}").body == foreign.body
  })
}

test "a retry gets its first reply, and doesn't undo a later correction" {
  with_two_sheets(team => {
    first = team.drafter.with_key("k").correct(deck, title: "Deck")
    expect first.text_at("title") == "Deck"
    expect team.eli.correct(deck, title: "Deck plan").status() == 200
    retry = team.drafter.with_key("k").correct(deck, title: "Deck")
    expect retry.status() == 200 and retry.body == first.body
    expect team.drafter.get("/sheets/{deck}").text_at("title") == "Deck plan"
  })
}

// ## What a correction leaves alone

// Every reply that shows the first transmittal's items.
fn first_package(team: Team) -> List<Reply> {
  [
    team.checker.get("/transmittals/1"),
    team.checker.get("/transmittals/1/acknowledgments"),
    team.rae.get("/inbox/1"),
    team.rae.acknowledge(1),
  ]
}

fn expect_first_package_kept(team: Team) {
  before = first_package(team)
  for reply in before { expect items(reply) == as_entered }

  expect team.drafter.correct(deck, "S-101", "Deck plan").status() == 200
  second = team.drafter.issue([deck_a, piers_a], [team.rae.id()]).int_at("id")
  expect team.drafter.correct(piers, "S-110", "Pier details").status() == 200
  expect not helpers.database_accepts("update item set sheet_title = 'Another'")

  for at, reply in first_package(team) { expect reply.body == before[at].body }
  expect items(team.rae.acknowledge(second)) == as_corrected
}

test "a transmittal keeps the numbers, titles and order that it was issued with" {
  with_two_sheets(team => {
    expect team.drafter.issue([deck_a, piers_a], [team.rae.id()]).status() == 201
    expect team.rae.acknowledge(1).status() == 200
    expect_first_package_kept(team)
  })
}

test "so does one from before there were corrections" {
  with_upgrade(:before_corrections, [old_rows], expect_first_package_kept)
}

test "lines keep their states and stops, and the report and a catch-up have the new number" {
  with_trial(team => {
    dee = team.drafter
    expect dee.stop(team.tom.id(), [s1]).int_at("stopped") == 1
    _ = dee.register(s1, "C")
    paths = ["/sheets/{s1}/revisions", "/distribution", "/superseded-acknowledgments"]
    before = paths.map(path => team.manager.get(path))

    expect dee.correct(s1, "T-1", "Deck plan").status() == 200
    expect dee.correct(s2, "T-2").status() == 200
    for at, path in paths {
      renamed = before[at].body.replace(`"S-1"`, `"T-1"`).replace(`"S-2"`, `"T-2"`)
      expect team.manager.get(path).body == renamed
    }

    expect team.manager.get("/superseded-acknowledgments").text_at("items.0.sheet_number") == "T-1"
    expect trial.issued(team, dee.catch_up()) == ["3: T-1 B to Rae", "4: S-3 B, T-1 B to Sam"]
  })
}

// ## Faults and races

test "a correction saves both fields or neither, whatever fails" {
  set_time_limit(5m)
  with_two_sheets(team => {
    dee = team.drafter.with_key("k")
    _ = simulate(() => dee.correct(deck, "S-101", "Deck plan"))
    expect [as_entered, as_corrected].has(listed(team))
    expect dee.correct(deck, "S-101", "Deck plan").status() == 200
    expect listed(team) == as_corrected
  })
}

test "of two corrections and a new sheet that race for a number, just one gets it" {
  set_time_limit(5m)
  with_two_sheets(team => {
    replies = simulate(only: [], () => tasks.map_index(3, i => match i {
      0 => team.drafter.correct(deck, "S-200")
      1 => team.eli.correct(piers, "S-200")
      else => team.drafter.add_sheet("S-200")
    }))

    expect replies.count(is_taken) == 2
    winner = replies.find_where(reply => not is_taken(reply)) else panic("there are three")
    expect replies[winner].status() == [200, 200, 201][winner]
    expect listed(team) == match winner {
      0 => ["S-102 Piers", "S-200 Dek plan"]
      1 => ["S-110 Dek plan", "S-200 Piers"]
      else => as_entered + ["S-200 Dee's plan"]
    }
  })
}

test "corrections of different fields that race are both kept" {
  set_time_limit(5m)
  with_two_sheets(team => {
    (one, other) = simulate(
      only: [],
      () => tasks.all(
        () => team.drafter.correct(deck, number: "S-101"),
        () => team.eli.correct(deck, title: "Deck plan"),
      ),
    )

    expect one.status() == 200 and other.status() == 200 and listed(team) == as_corrected
  })
}

test "a transmittal that races a correction has all of it or none, from the start" {
  set_time_limit(5m)
  with_two_sheets(team => {
    rae = team.rae
    (correction, accepted) = simulate(
      only: [],
      () => tasks.all(
        () => team.eli.correct(deck, "S-101", "Deck plan"),
        () => rae.acknowledge(team.drafter.issue([deck_a, piers_a], [rae.id()]).int_at("id")),
      ),
    )

    expect correction.status() == 200 and [as_entered, as_corrected].has(items(accepted))
    for reply in first_package(team) { expect items(reply) == items(accepted) }
  })
}
