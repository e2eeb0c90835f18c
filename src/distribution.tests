import keys
import server/scenarios
import ./access { Roles }
import ./helpers { Member, set_roles, test_keys, with_team }
import ./old_builds { with_upgrade }
import ./trial { opening_lines, with_trial }

with scenarios
with Keys, keys.KeyChecks = test_keys()

// Rae, Sam, Tom and Uma have the ids 4 to 7.
fn expect_opening_lines(reader: Member) {
  expect trial.lines(reader) == opening_lines
  first = json.object()
    .put("recipient_id", 4)
    .put("recipient_name", "Rae")
    .put("sheet_id", 1)
    .put("sheet_number", "S-1")
    .put("current_revision_id", 4)
    .put("current_label", "B")
    .put("transmittal_id", 1)
    .put("sent_label", "A")
    .put("state", "unsent")
  expect reader.get("/distribution").json_at("items.0") == first.finish()

  unsent = "state=unsent&limit=3"
  expect trial.lines(reader, unsent) == ["Rae S-1 unsent", "Sam S-1 unsent", "Sam S-3 unsent"]
  next = reader.get("/distribution?{unsent}").text_at("next")
  expect trial.lines(reader, "{unsent}&after={next}") == ["Tom S-1 unsent"]

  expect trial.lines(reader, "recipient_id=5&sheet_id=3") == ["Sam S-3 unsent"]
  for query in ["recipient_id=7", "recipient_id=-1", "sheet_id=99", "sheet_id=2&state=unsent"] {
    expect trial.lines(reader, query).is_empty()
  }

  expect trial.lines(reader, "state=") == opening_lines
  expect reader.get("/distribution?state=late").status() == 400
}

test "the office sees a line for each recipient and each sheet that they were sent" {
  with_trial(team => {
    for reader in [team.manager, team.drafter, team.checker] { expect_opening_lines(reader) }
    expect team.rae.get("/distribution").status() == 403
  })
}

// The trial job, as it was saved before there was a distribution.
const old_rows: Sql = """
  insert into sheet (project_id, number, title)
  select 1, 'S-' || n, 'Plan' from generate_series(1, 3) n;
  insert into revision
    (project_id, sheet_id, sequence, label, description, file_location, file_sha256, author_id)
  select 1, sheet_id, sequence, label, '', 'deck.pdf', repeat('f', 64), 2
  from (values (1, 1, 'A'), (2, 1, 'A'), (3, 1, 'A'), (1, 2, 'B'), (3, 2, 'B'))
    old (sheet_id, sequence, label);
  insert into revision_check select 1, id, 'approved', '', 3 from revision where label = 'A';
  with covers as (
      insert into transmittal
        (project_id, number, subject, note, item_count, recipient_count, issued_by)
      values (1, 1, 'Plans', '', 2, 3, 2), (1, 2, 'Plans', '', 1, 1, 2)),
    items as (insert into item values (1, 1, 1, 1), (1, 1, 2, 2), (1, 2, 3, 3))
  insert into delivery values (1, 1, 4), (1, 1, 5), (1, 1, 6), (1, 2, 5);
  insert into acknowledgment (project_id, transmittal_id, recipient_id) values (1, 1, 4);
  insert into revision_check select 1, id, 'approved', '', 3 from revision where label = 'B'
  """

test "what was sent before there was a distribution has its lines" {
  with_upgrade(:before_distribution, [old_rows], team => {
    for reader in [team.manager, team.drafter, team.checker] { expect_opening_lines(reader) }
    expect team.rae.get("/distribution").status() == 403
  })
}

test "someone has no lines while they aren't a recipient" {
  with_trial(team => {
    tom = team.tom
    set_roles(tom.project, tom.person, each(Roles {}, Roles { manager: true }))
    expect trial.lines(team.drafter) == opening_lines[..5]
    set_roles(tom.project, tom.person, Roles { recipient: true })
    expect trial.lines(team.drafter) == opening_lines
  })
}

test "a revision that's entered late and approved replaces one with a later label" {
  with_team(team => {
    (dee, rae) = (team.drafter, team.rae)
    sheet = dee.add_sheet("S-101").int_at("id")
    c = team.release(sheet, "C")
    expect rae.acknowledge(dee.issue([c], [rae.id()]).int_at("id")).status() == 200
    _ = team.release(sheet, "B")

    expect trial.lines(dee) == ["Rae S-101 unsent"]
    listed = dee.get("/distribution")
    expect listed.text_at("items.0.sent_label") == "C"
    expect listed.text_at("items.0.current_label") == "B"

    report = team.manager.get("/superseded-acknowledgments")
    expect report.int_at("items.size") == 1 and report.int_at("items.0.recipient_id") == rae.id()
    expect report.text_at("items.0.label") == "C"
    expect report.text_at("items.0.replacement_label") == "B"
    expect report.json_at("items.0.replacement_sent") == "false"

    refused = dee.issue([c], [rae.id()])
    expect refused.status() == 409 and refused.text_at("code") == "not_current"
  })
}
