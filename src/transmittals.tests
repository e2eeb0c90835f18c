import keys
import server/scenarios
import ./helpers { add_team, database_accepts, test_keys, with_team }

with scenarios
with Keys, keys.KeyChecks = test_keys()

test "only a sheet's current approved revision goes out" {
  with_team(team => {
    (drafter, to) = (team.drafter, [team.rae.id()])
    sheet = drafter.add_sheet("S-101").int_at("id")
    (superseded, current) = (team.release(sheet, "A"), team.release(sheet, "B"))
    rejected = drafter.register(sheet, "C").int_at("id")
    expect team.checker.decide(rejected, "rejected").status() == 201
    pending = drafter.register(sheet, "D").int_at("id")

    for id in [superseded, rejected, pending] {
      refused = drafter.issue([current, id], to)
      expect refused.status() == 409 and refused.text_at("code") == "not_current"
      expect refused.text_at("error").starts_with("Revision {id} ")
    }

    expect drafter.get("/transmittals").int_at("items.size") == 0
    expect drafter.issue([current], to).int_at("number") == 1
    expect drafter.issue([current], to).int_at("number") == 2
  })
}

test "a drafter issues the project's own revisions to its own recipients, each named once" {
  with_team(team => {
    other = add_team("tunnel")
    (drafter, rae) = (team.drafter, team.rae.id())
    own = team.release(drafter.add_sheet("S-101").int_at("id"), "A")
    foreign = other.release(other.drafter.add_sheet("S-101").int_at("id"), "A")

    for member in [team.manager, team.checker, team.rae] {
      expect member.issue([own], [rae]).status() == 403
    }

    expect drafter.issue([own, foreign], [rae]).text_at("code") == "unknown_revision"
    for id in [other.rae.id(), team.checker.id(), 999] {
      expect drafter.issue([own], [rae, id]).text_at("code") == "not_a_recipient"
    }

    expect drafter.issue([], [rae]).status() == 400 and drafter.issue([own], []).status() == 400
    expect drafter.issue([own, own], [rae]).status() == 400
    expect drafter.issue([own], [rae, rae]).status() == 400
  })
}

test "a refusal is about the recipients first, and then the first revision that can't go out" {
  with_team(team => {
    (dee, rae) = (team.drafter, team.rae.id())
    sheet = dee.add_sheet("S-101").int_at("id")
    (a, b) = (team.release(sheet, "A"), team.release(sheet, "B"))

    for (reply, status, code) in [
      (dee.issue([a, 999_999], [rae, team.checker.id()]), 422, "not_a_recipient"),
      (dee.issue([a, 999_999], [rae]), 409, "not_current"),
      (dee.issue([999_999, a], [rae]), 422, "unknown_revision"),
    ] {
      expect reply.status() == status and reply.text_at("code") == code
    }

    expect dee.issue([b], [rae]).int_at("number") == 1
  })
}

test "a transmittal reads the same after its revisions are superseded and its recipients leave" {
  with_team(team => {
    sheets = ["S-102", "S-101"].map(number => team.drafter.add_sheet(number).int_at("id"))
    ids = sheets.map(sheet => team.release(sheet, "A"))
    path = "/transmittals/{team.drafter.issue(ids, [team.sam.id(), team.rae.id()]).int_at("id")}"
    issued = team.manager.get(path)
    expect issued.int_at("items.size") == 2 and issued.int_at("items.0.revision_id") == ids[1]
    expect issued.json_at("recipients") == `[{"id":4,"name":"Rae"},{"id":5,"name":"Sam"}]`

    _ = team.release(sheets[0], "B")
    helpers.set_roles(team.sam.project, team.sam.person, access.Roles {})
    expect team.manager.get(path).body == issued.body
  })
}

test "the database refuses any change to an issued transmittal" {
  with_team(team => {
    ids = ["S-1", "S-2"].map(
      number => team.release(team.drafter.add_sheet(number).int_at("id"), "A")
    )
    expect team.drafter.issue([ids[0]], [team.rae.id()]).status() == 201

    expect not database_accepts("update transmittal set note = 'corrected'")
    expect not database_accepts("update item set sheet_id = 2, revision_id = 2")
    expect not database_accepts("update item set sheet_number = 'S-9'")
    expect not database_accepts("update item set sheet_title = 'Another'")
    expect not database_accepts("update delivery set recipient_id = 5")
    expect not database_accepts("update account set name = 'Someone else'")
    expect not database_accepts("insert into item values (1, 1, 2, 2)")
    expect not database_accepts("insert into delivery values (1, 1, 5)")
    expect not database_accepts(
      "with gone as (delete from item) insert into item values (1, 1, 2, 2)"
    )
    expect not database_accepts(
      "with gone as (delete from delivery) insert into delivery values (1, 1, 5)"
    )
  })
}

// A foreign key is only checked when its statement ends, so it lets a row be swapped for another.
test "the database refuses to swap a sheet or a person that a transmittal names" {
  with_team(team => {
    revision = team.release(team.drafter.add_sheet("S-1").int_at("id"), "A")
    expect team.drafter.issue([revision], [team.rae.id()]).status() == 201
    issued = team.manager.get("/transmittals/1")

    expect not database_accepts(
      each(
        """
          with gone as (delete from sheet returning *)
          insert into sheet select id, project_id, number, 'Another' from gone
          """,
        """
          with gone as (delete from account where id = 4 returning *)
          insert into account select id, 'Someone else' from gone
          """,
        """
          with moved as (update account set id = 99 where id = 4 returning *)
          insert into account select 4, 'Someone else' from moved
          """,
      )
    )
    expect team.manager.get("/transmittals/1").body == issued.body
  })
}

fn database_issues(revision: Int) -> Bool {
  database_accepts("""
    with cover as (insert into transmittal values (9, 1, 1, 'Plans', '', 1, 1, 2)),
      sent as (insert into delivery values (1, 9, 4))
    insert into item values (1, 9, 1, {revision})
    """)
}

test "the database refuses to issue a revision that isn't current" {
  with_team(team => {
    sheet = team.drafter.add_sheet("S-101").int_at("id")
    expect not database_issues(team.drafter.register(sheet, "A").int_at("id"))
    (superseded, current) = (team.release(sheet, "B"), team.release(sheet, "C"))
    expect not database_issues(superseded)
    expect database_issues(current)
  })
}

test "another program's item gets its sheet's number and title, whatever it gives" {
  with_team(team => {
    _ = team.release(team.drafter.add_sheet("S-101").int_at("id"), "A")
    expect database_accepts("""
      with cover as (insert into transmittal values (9, 1, 1, 'Plans', '', 1, 1, 2)),
        sent as (insert into delivery values (1, 9, 4))
      insert into item values (1, 9, 1, 1, 'S-9', 'Another')
      """)
    issued = team.manager.get("/transmittals/9")
    expect issued.text_at("items.0.sheet_number") == "S-101"
    expect issued.text_at("items.0.sheet_title") == "Dee's plan"
  })
}
