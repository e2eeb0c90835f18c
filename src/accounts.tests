import keys
import server/scenarios { anonymous }
import ./helpers { admin, test_keys, with_server, with_token }

with scenarios
with Keys, keys.KeyChecks = test_keys()

test "only the administrator adds accounts, and each needs a name" {
  with_server(() => {
    expect admin().post("/admin/accounts", `{"name":"Ann"}`).text_at("name") == "Ann"
    expect admin().post("/admin/accounts", `{"name":" "}`).status() == 400
    for stranger in [anonymous(), with_token("eve", "a guess at the token")] {
      expect stranger.post("/admin/accounts", `{"name":"Eve"}`).status() == 401
    }
  })
}
