import keys
import server/scenarios { anonymous }
import ./scenes { operator, with_server }

with scenarios, Keys, keys.KeyChecks = scenes.test_keys()

test "only the operator hands out tokens, and a new token ends the last one" {
  with_server(() => {
    ann = scenes.add_account("ann")
    path = "/accounts/{ann.id}/token"
    expect anonymous().post(path, "").status() == 401
    expect ann.client.post(path, "").status() == 403
    expect ann.client.post("/accounts", `{"name":"bo"}`).status() == 403
    expect operator().post("/accounts/99/token", "").status() == 404
    expect operator().post(path, "").status() == 201
    expect ann.client.post(path, "").status() == 401
  })
}

test "the health check needs no token, but the studies do" {
  with_server(() => {
    health = anonymous().get("/healthz")
    expect health.status() == 200 and health.body == "ok"
    expect anonymous().get("/studies").status() == 401
  })
}
