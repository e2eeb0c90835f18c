import keys
import tasks
import server/scenarios { Reply }
import ./helpers { add_team, test_keys, with_team }

with scenarios
with Keys, keys.KeyChecks = test_keys()

test "revisions are in the order that they were registered, whatever their labels" {
  with_team(team => {
    sheet = team.drafter.add_sheet("S-101").int_at("id")
    first = team.drafter.register(sheet, "P1")
    expect first.int_at("author_id") == team.drafter.id()
      and first.is_time_near("registered_at", 0s)
    expect team.drafter.register(sheet, "C1").int_at("sequence") == 2
    expect team.drafter.register(sheet, "P1").text_at("code") == "label_taken"

    history = team.checker.get("/sheets/{sheet}/revisions")
    expect history.int_at("items.size") == 2 and history.json_at("items.0") == first.body
    expect team.manager.get("/revisions/{first.int_at("id")}").body == first.body
  })
}

test "only the project's drafters register a revision, and it needs a label and a file" {
  with_team(team => {
    sheet = team.drafter.add_sheet("S-101").int_at("id")
    expect team.checker.register(sheet, "A").status() == 403
    expect add_team("tunnel").drafter.register(sheet, "A").status() == 404
    expect team.drafter.register(sheet, "a").text_at("field") == "label"

    body = `{"label":"A","file_location":"vault/a.pdf","file_sha256":"abc"}`
    expect team.drafter.post("/sheets/{sheet}/revisions", body).text_at("field") == "file_sha256"
  })
}

test "revisions that arrive together each get their own place" {
  with_team(team => {
    drafter = team.drafter
    sheet = drafter.add_sheet("S-101").int_at("id")
    places = tasks.map_index(4, i => drafter.register(sheet, "R{i}").int_at("sequence"))
    expect places.sorted() == [1, 2, 3, 4]
  })
}

fn ids_in(page: Reply) -> List<Int> {
  List.filled_by(page.int_at("items.size"), i => page.int_at("items.{i}.id"))
}

test "pending revisions are listed oldest first, and a page goes on from one that's left the list" {
  with_team(team => {
    (dee, cho) = (team.drafter, team.checker)
    (s101, s102) = (dee.add_sheet("S-101").int_at("id"), dee.add_sheet("S-102").int_at("id"))
    ids = [(s102, "A"), (s101, "A"), (s102, "B"), (s101, "B")].map(
      ((sheet, label)) => dee.register(sheet, label).int_at("id")
    )
    first = cho.get("/pending-revisions?limit=3")
    expect ids_in(first) == ids[..3]

    expect cho.decide(ids[2], "approved").status() == 201
    second = cho.get("/pending-revisions?limit=3&after={first.text_at("next")}")
    expect ids_in(second) == [ids[3]] and not second.body.contains(`"next"`)
    expect ids_in(cho.get("/pending-revisions")) == [ids[1], ids[3]]

    for query in ["limit=0", "limit=201", "after=x"] {
      expect cho.get("/pending-revisions?{query}").status() == 400
    }
  })
}
