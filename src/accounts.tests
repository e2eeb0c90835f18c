import keys
import server/scenarios { anonymous }
import ./helpers { add_person, admin, test_keys, with_server, with_token }

with scenarios
with Keys, keys.KeyChecks = test_keys()

test "only the administrator adds accounts, and each needs a name" {
  with_server(() => {
    expect admin().post("/admin/accounts", `{"name":"Ann"}`).text_at("name") == "Ann"
    expect admin().post("/admin/accounts", `{"name":" "}`).status() == 400
    for stranger in [anonymous(), with_token("eve", "a guess at the token")] {
      expect stranger.post("/admin/accounts", `{"name":"Eve"}`).status() == 401
    }
  })
}

// A 403 shows that the token signed someone in, and a 401 that it didn't.
test "a token works until it's replaced or revoked, and never as the administrator's" {
  with_server(() => {
    ann = add_person("ann")
    path = "/admin/accounts/{ann.id}/token"
    expect ann.client.post(path, "").status() == 403

    again = with_token("ann", admin().post(path, "").text_at("token"))
    expect ann.client.get("/admin/accounts").status() == 401
    expect again.get("/admin/accounts").status() == 403

    expect admin().delete(path).status() == 204
    expect again.get("/admin/accounts").status() == 401
    expect admin().post("/admin/accounts/99/token", "").status() == 404
    expect admin().get("/admin/accounts").json_at("items") == `[{"id":1,"name":"ann"}]`
  })
}
