import keys
import sql
import tasks
import server/scenarios
import server/test_db
import ./access { Roles }
import ./helpers {
  Member, add_member, add_team, database_accepts, test_keys, with_server, with_team,
}

with scenarios
with Keys, keys.KeyChecks = test_keys()

fn statuses(member: Member, sheet: Int) -> Text {
  history = member.get("/sheets/{sheet}/revisions")
  List.filled_by(history.int_at("items.size"), i => history.text_at("items.{i}.status")).join(" ")
}

test "an approval supersedes the sheet's earlier revisions, and a rejection doesn't" {
  with_team(team => {
    sheet = team.drafter.add_sheet("S-101").int_at("id")
    ids = ["A", "B", "C", "D", "E"].map(label => team.drafter.register(sheet, label).int_at("id"))
    expect team.manager.get("/sheets/{sheet}").json_at("current_label") == "null"

    expect team.checker.decide(ids[0], "approved").int_at("checker_id") == team.checker.id()
    expect team.checker.decide(ids[1], "rejected").status() == 201
    expect statuses(team.manager, sheet) == "current rejected pending pending pending"

    expect team.checker.decide(ids[3], "approved").text_at("status") == "current"
    expect statuses(team.manager, sheet) == "superseded superseded superseded current pending"
    expect team.manager.get("/sheets/{sheet}").text_at("current_label") == "D"

    expect team.checker.decide(ids[2], "approved").text_at("code") == "superseded"
    expect team.checker.decide(ids[3], "rejected").text_at("code") == "already_checked"
    pending = team.checker.get("/pending-revisions")
    expect pending.int_at("items.size") == 1 and pending.text_at("items.0.label") == "E"
  })
}

test "a rejected revision keeps its check once it's superseded, and can't be checked again" {
  with_team(team => {
    sheet = team.drafter.add_sheet("S-101").int_at("id")
    a = team.drafter.register(sheet, "A").int_at("id")
    rejection = `{"verdict":"rejected","comment":"Wrong grid"}`
    expect team.checker.post("/revisions/{a}/check", rejection).status() == 201
    _ = team.release(sheet, "B")

    shown = team.checker.get("/revisions/{a}")
    expect shown.text_at("status") == "superseded" and shown.text_at("verdict") == "rejected"
    expect shown.text_at("comment") == "Wrong grid"
    refused = team.eli.decide(a, "approved")
    expect refused.status() == 409 and refused.text_at("code") == "already_checked"
  })
}

test "nobody checks a revision that they wrote, whatever roles they hold" {
  with_team(team => {
    every_role = Roles { manager: true, drafter: true, checker: true, recipient: true }
    ann = add_member(team.drafter.project, "ann", every_role)
    sheet = ann.add_sheet("S-101").int_at("id")
    own = ann.register(sheet, "A").int_at("id")
    for verdict in ["approved", "rejected"] {
      refused = ann.decide(own, verdict)
      expect refused.status() == 403 and refused.text_at("code") == "own_revision"
    }

    for other in [team.manager, team.drafter, team.rae] {
      expect other.decide(own, "approved").status() == 403
    }

    expect add_team("tunnel").checker.decide(own, "approved").status() == 404
    expect statuses(ann, sheet) == "pending"
    expect ann.decide(team.drafter.register(sheet, "B").int_at("id"), "approved").status() == 201
  })
}

test "of two verdicts that arrive together, one stands" {
  with_team(team => {
    id = team.drafter.register(team.drafter.add_sheet("S-101").int_at("id"), "A").int_at("id")
    verdicts = ["approved", "rejected"]
    replies = tasks.map_index(2, i => team.checker.decide(id, verdicts[i]))
    expect replies.map(reply => reply.status()).sorted() == [201, 409]
    expect replies.any(reply => reply.body == team.manager.get("/revisions/{id}").body)
  })
}

test "the database refuses a check by the author, and any change to the history" {
  with_team(team => {
    sheet = team.drafter.add_sheet("S-101").int_at("id")
    for label in ["A", "B"] { _ = team.drafter.register(sheet, label) }
    expect team.drafter.id() == 2 and team.checker.id() == 3

    expect not database_accepts("insert into revision_check values (1, 1, 'approved', '', 2)")
    expect database_accepts("insert into revision_check values (1, 1, 'approved', '', 3)")
    expect not database_accepts("update revision_check set verdict = 'rejected'")
    expect not database_accepts("delete from revision_check")
    expect not database_accepts("update revision set author_id = 3")
    expect not database_accepts("delete from revision where label = 'B'")
  })
}

test "a superseded revision stays so, even if another program approves it" {
  with_team(team => {
    sheet = team.drafter.add_sheet("S-101").int_at("id")
    first = team.drafter.register(sheet, "A").int_at("id")
    _ = team.release(sheet, "B")

    expect database_accepts("insert into revision_check values (1, {first}, 'approved', '', 3)")
    expect not database_accepts("update revision set sequence = 3 where id = {first}")
    expect statuses(team.manager, sheet) == "superseded current"
    expect team.drafter.issue([first], [team.rae.id()]).text_at("code") == "not_current"
  })
}

fn can_read_standing(verdict: Str?, current_sequence: Int?) -> Bool {
  query: Sql = """
    select 1::bigint as id, 1::bigint as sheet_id, 1::bigint as author_id, 2::bigint as sequence,
      {verdict}::text as verdict, {current_sequence}::bigint as current_sequence
    """
  with db.Pool = db.new_pool(), db.Db = test_db.of_scene() {
    _ = db.one<Standing>(db.unchecked(query)) catch _ { return false }
  }

  true
}

test "a row whose current sequence contradicts its verdict isn't read" {
  with_server(() => {
    latest: List<Int?> = [none, 1, 2, 3]
    expect latest.map(at => can_read_standing("approved", at)) == [false, false, true, true]
    expect latest.map(at => can_read_standing("rejected", at)) == [true, true, false, true]
    expect latest.map(at => can_read_standing(none, at)) == [true, true, false, true]
  })
}
