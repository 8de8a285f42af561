import keys
import server/scenarios { anonymous }
import ./scene { open_account, admin, hire, server_keys, signed_in, with_server }

with scenarios
with Keys, keys.KeyChecks = server_keys()

test "only the admin manages accounts" {
  with_server(() => {
    sue = hire("sue", "supervisor")
    expect admin().get("/accounts").json_at("items")
      == `[{"id":2,"name":"sue","role":"supervisor"}]`
    expect anonymous().get("/accounts").status() == 401
    expect sue.post("/accounts", `{"name":"al","role":"auditor"}`).status() == 403
    expect sue.post("/accounts/2/token", "").status() == 403
  })
}

test "a token stops working when it's replaced or revoked" {
  with_server(() => {
    id = open_account("ann", "counter")
    (first, second) = (signed_in("ann", id), signed_in("ann", id))
    expect first.get("/accounts").status() == 401 and second.get("/accounts").status() == 403
    expect admin().delete("/accounts/{id}/token").status() == 204
    expect second.get("/accounts").status() == 401
  })
}

test "there is one admin, with one token" {
  with_server(() => {
    expect admin().post("/accounts", `{"name":"eve","role":"admin"}`).status() == 400
    expect admin().post("/accounts/1/token", "").status() == 404
  })
}
