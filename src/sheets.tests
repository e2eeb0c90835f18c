import keys
import server/scenarios
import ./helpers { add_team, database_accepts, test_keys, with_team }

with scenarios
with Keys, keys.KeyChecks = test_keys()

test "drafters add sheets, and the office pages through them by number" {
  with_team(team => {
    id = team.drafter.add_sheet("S-102").int_at("id")
    expect team.drafter.add_sheet("S-101").status() == 201
    for other in [team.manager, team.checker, team.rae] {
      expect other.add_sheet("S-103").status() == 403
    }

    first = team.checker.get("/sheets?limit=1")
    expect first.text_at("items.0.number") == "S-101"
    second = team.checker.get("/sheets?after={first.text_at("next")}")
    expect second.int_at("items.size") == 1 and second.int_at("items.0.id") == id
    expect team.manager.get("/sheets/{id}").text_at("number") == "S-102"
    expect team.rae.get("/sheets").status() == 403
  })
}

test "a sheet's number has one spelling, and is used once in a project" {
  with_team(bridge => {
    tunnel = add_team("tunnel")
    id = bridge.drafter.add_sheet("S-101").int_at("id")
    expect bridge.drafter.add_sheet("S-101").text_at("code") == "number_taken"
    for number in ["", "s-101", "S-101 ", "S".repeat(65)] {
      expect bridge.drafter.add_sheet(number).status() == 400
    }

    expect tunnel.drafter.add_sheet("S-101").status() == 201
    expect tunnel.drafter.get("/sheets/{id}").status() == 404
  })
}

test "the database keeps a sheet, with its id and its project, even one with no revisions" {
  with_team(team => {
    expect team.drafter.add_sheet("S-101").status() == 201
    other = helpers.add_project("tunnel")
    expect not database_accepts("delete from sheet")
    expect not database_accepts("update sheet set id = 9")
    expect not database_accepts("update sheet set project_id = {other}")
  })
}
