import keys
import server/db { Schema }
import server/scenarios
import server/test_db
import ./access { Roles }
import ./database
import ./helpers { Member, old_member, set_roles, test_keys }
import ./main
import ./trial { Trial, opening_lines, with_trial }

with scenarios
with Keys, keys.KeyChecks = test_keys()

// Rae, Sam, Tom and Uma have the ids 3 to 6.
fn expect_opening_lines(reader: Member) {
  expect trial.lines(reader) == opening_lines
  first = json.object()
    .put("recipient_id", 3)
    .put("recipient_name", "Rae")
    .put("sheet_id", 1)
    .put("sheet_number", "S-1")
    .put("current_revision_id", 4)
    .put("current_label", "B")
    .put("transmittal_id", 1)
    .put("sent_label", "A")
    .put("state", "unsent")
  expect reader.get("/distribution").json_at("items.0") == first.finish()

  unsent = "state=unsent&limit=3"
  expect trial.lines(reader, unsent) == ["Rae S-1 unsent", "Sam S-1 unsent", "Sam S-3 unsent"]
  next = reader.get("/distribution?{unsent}").text_at("next")
  expect trial.lines(reader, "{unsent}&after={next}") == ["Tom S-1 unsent"]

  expect trial.lines(reader, "recipient_id=4&sheet_id=3") == ["Sam S-3 unsent"]
  for query in ["recipient_id=6", "recipient_id=-1", "sheet_id=99", "sheet_id=2&state=unsent"] {
    expect trial.lines(reader, query).is_empty()
  }

  expect trial.lines(reader, "state=") == opening_lines
  expect reader.get("/distribution?state=late").status() == 400
}

test "the office sees a line for each recipient and each sheet that they were sent" {
  with_trial(job => {
    for reader in [job.team.drafter, job.team.checker] { expect_opening_lines(reader) }
    expect job.team.rae.get("/distribution").status() == 403
  })
}

// The migrations from before there was a distribution, and the trial job as it was saved then.
const old_steps = 32
const old_rows: Sql = """
  insert into account (name) values ('Dee'), ('Cho'), ('Rae'), ('Sam'), ('Tom'), ('Uma');
  insert into project (name) values ('Bridge');
  insert into member select 1, id, id = 2, id = 1, id = 2, id > 2 from account;
  insert into sheet (project_id, number, title)
  select 1, 'S-' || n, 'Plan' from generate_series(1, 3) n;
  insert into revision
    (project_id, sheet_id, sequence, label, description, file_location, file_sha256, author_id)
  select 1, sheet_id, sequence, label, '', 'deck.pdf', repeat('f', 64), 1
  from (values (1, 1, 'A'), (2, 1, 'A'), (3, 1, 'A'), (1, 2, 'B'), (3, 2, 'B'))
    old (sheet_id, sequence, label);
  insert into revision_check select 1, id, 'approved', '', 2 from revision where label = 'A';
  with covers as (
      insert into transmittal
        (project_id, number, subject, note, item_count, recipient_count, issued_by)
      values (1, 1, 'Plans', '', 2, 3, 1), (1, 2, 'Plans', '', 1, 1, 1)),
    items as (insert into item values (1, 1, 1, 1), (1, 1, 2, 2), (1, 2, 3, 3))
  insert into delivery values (1, 1, 3), (1, 1, 4), (1, 1, 5), (1, 2, 4);
  insert into acknowledgment (project_id, transmittal_id, recipient_id) values (1, 1, 3);
  insert into revision_check select 1, id, 'approved', '', 2 from revision where label = 'B'
  """

test "what was sent before there was a distribution has its lines" {
  test_db.run(main.main, database.Migrations.steps[..old_steps], inserts: [old_rows], () => {
    for id in [1, 2] { expect_opening_lines(old_member(id)) }
    expect old_member(3).get("/distribution").status() == 403
  })
}

test "someone has no lines while they aren't a recipient" {
  with_trial(job => {
    Trial { team, tom, .. } = job
    set_roles(tom.project, tom.person, each(Roles {}, Roles { manager: true }))
    expect trial.lines(team.drafter) == opening_lines[..5]
    set_roles(tom.project, tom.person, Roles { recipient: true })
    expect trial.lines(team.drafter) == opening_lines
  })
}
