import json
import keys
import server/scenarios
import ./helpers { add_team, admin, test_keys, with_server }

with scenarios
with Keys, keys.KeyChecks = test_keys()

fn add_account(name: Str) -> scenarios.Reply {
  admin().post("/admin/accounts", json.object().put("name", name).finish())
}

test "a name that nobody can see is refused as one of spaces is" {
  with_server(() => {
    spaces = add_account("  ")
    expect spaces.status() == 400 and spaces.text_at("field") == "name"
    for name in ["\u{200B}", "\u{200B} \u{FEFF}"] {
      refused = add_account(name)
      expect refused.status() == 400 and refused.body == spaces.body
    }

    sheet = json.object().put("number", "S-101").put("title", "\u{2060}").finish()
    untitled = add_team().drafter.post("/sheets", sheet)
    expect untitled.status() == 400 and untitled.text_at("field") == "title"

    joined = add_account("a\u{200C}b")
    expect joined.status() == 201 and joined.text_at("name") == "a\u{200C}b"
  })
}
