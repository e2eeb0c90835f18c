// Another program adds rows straight to the database, and turns no trigger off.
import json { Json }
import keys
import sql
import server/db { Schema }
import server/scenarios
import server/test_db
import ./database
import ./helpers { Team, test_keys, with_saved_team }
import ./old_builds { with_upgrade }

with scenarios
with Keys, keys.KeyChecks = test_keys()

const a = 2
const b = 1

// The other program added S-101's revisions newest first, so B has the lower id.
const imported: Sql = """
  insert into sheet (project_id, number, title) values (1, 'S-101', 'Deck plan');
  insert into revision
    (project_id, sheet_id, sequence, label, description, file_location, file_sha256, author_id)
  values (1, 1, 2, 'B', '', 'b.pdf', repeat('b', 64), 2),
    (1, 1, 1, 'A', '', 'a.pdf', repeat('a', 64), 2)
  """

// ## Revisions that were stored newest first

data Line is Json { recipient_name: Text, state: Text, sent_label: Text, transmittal_id: Int }

fn sent_lines(team: Team) -> List<Text> {
  json.decode<List<Line>>(team.drafter.get("/distribution").json_at("items"))
    .map(line => "{line.recipient_name} {line.state}, {line.sent_label} in {line.transmittal_id}")
}

test "a sheet whose revisions were stored newest first is caught up once" {
  with_saved_team(database.Migrations.steps, [imported], team => {
    Team { drafter: dee, checker: cho, manager, rae, sam, .. } = team
    expect cho.decide(a, "approved").text_at("label") == "A"
    expect rae.acknowledge(dee.issue([a], [rae.id(), sam.id()]).int_at("id")).status() == 200
    expect cho.decide(b, "approved").text_at("label") == "B"
    expect sent_lines(team) == ["Rae unsent, A in 1", "Sam unsent, A in 1"]

    expect dee.catch_up().int_at("transmittals.size") == 1
    expect dee.get("/transmittals/2").int_at("recipients.size") == 2
    expect rae.acknowledge(2).status() == 200
    expect sent_lines(team) == ["Rae acknowledged, B in 2", "Sam unacknowledged, B in 2"]
    expect manager.get("/superseded-acknowledgments").int_at("items.size") == 0
    expect dee.catch_up().int_at("transmittals.size") == 0
  })
}

// What the old build saved in the test above, where its last catch-up issued B again.
const sent_twice: Sql = """
  insert into revision_check values (1, 2, 'approved', '', 3);
  with cover as (
      insert into transmittal
        (project_id, number, subject, note, item_count, recipient_count, issued_by)
      values (1, 1, 'Plans', '', 1, 2, 2)),
    items as (insert into item values (1, 1, 1, 2))
  insert into delivery values (1, 1, 4), (1, 1, 5);
  insert into revision_check values (1, 1, 'approved', '', 3);
  with covers as (
      insert into transmittal
        (project_id, number, subject, note, item_count, recipient_count, issued_by)
      values (1, 2, 'Revised', '', 1, 2, 2), (1, 3, 'Revised', '', 1, 2, 2)),
    items as (insert into item values (1, 2, 1, 1), (1, 3, 1, 1))
  insert into delivery values (1, 2, 4), (1, 2, 5), (1, 3, 4), (1, 3, 5);
  insert into acknowledgment (project_id, transmittal_id, recipient_id) values (1, 1, 4), (1, 2, 4)
  """

test "one that an older build sent twice isn't sent a third time" {
  with_upgrade(:before_import_fixes, [imported, sent_twice], team => {
    expect sent_lines(team) == ["Rae acknowledged, B in 3", "Sam unacknowledged, B in 3"]
    expect team.drafter.catch_up().int_at("transmittals.size") == 0
    expect team.drafter.get("/transmittals").int_at("items.size") == 3
    for at, label in ["A", "B", "B"] {
      issued = team.drafter.get("/transmittals/{at + 1}")
      expect issued.int_at("items.size") == 1 and issued.text_at("items.0.label") == label
      expect issued.int_at("recipients.size") == 2
    }
  })
}

// ## An importer's own search path

// Issues A to Rae, naming each table with its schema.
fn import_transmittal(first: Sql) {
  with db.Pool = db.new_pool(), db.Db = test_db.of_scene() {
    db.transaction(tx => {
      tx.execute(db.unchecked(first))
      tx.execute(db.unchecked("""
        with cover as (
            insert into public.transmittal
              (project_id, number, subject, note, item_count, recipient_count, issued_by)
            values (1, 1, 'Plans', '', 1, 1, 2)),
          items as (insert into public.item values (1, 1, 1, {a}))
        insert into public.delivery values (1, 1, 4)
        """))
    })
  }
}

const staging_table: Sql = """
  create temp table sheet on commit drop as
  select 1::bigint as id, 1::bigint as project_id, 'X-9' as number, 'Staged' as title
  """
const empty_path: Sql = "set local search_path = ''"

fn expect_names_copied(team: Team) {
  expect team.checker.decide(a, "approved").status() == 201
  import_transmittal(if each(true, false) { staging_table } else { empty_path })
  package = team.rae.get("/inbox/1")
  expect package.text_at("items.0.sheet_number") == "S-101"
  expect package.text_at("items.0.sheet_title") == "Deck plan"
}

test "an imported item has its sheet's number and title, on a new database or an upgraded one" {
  if each(false, true) {
    with_upgrade(:before_import_fixes, [imported], team => expect_names_copied(team))
  } else {
    with_saved_team(database.Migrations.steps, [imported], team => expect_names_copied(team))
  }
}
