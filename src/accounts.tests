import keys
import tasks
import server/scenarios { anonymous, wait }
import ./scene {
  admin, count_all, department, hire, hire_crew, open_account, server_keys, signed_in, with_server,
}

with scenarios
with Keys, keys.KeyChecks = server_keys()

test "only the admin manages accounts" {
  with_server(() => {
    sue = hire("sue", "supervisor")
    expect admin().get("/accounts").json_at("items")
      == `[{"id":2,"name":"sue","role":"supervisor"}]`
    expect anonymous().get("/accounts").status() == 401
    expect sue.post("/accounts", `{"name":"al","role":"auditor"}`).status() == 403
    expect sue.post("/accounts/2/token", "").status() == 403
  })
}

test "a token stops working when it's replaced or revoked" {
  with_server(() => {
    id = open_account("ann", "counter")
    (first, second) = (signed_in("ann", id), signed_in("ann", id))
    expect first.get("/accounts").status() == 401 and second.get("/accounts").status() == 403
    expect admin().delete("/accounts/{id}/token").status() == 204
    expect second.get("/accounts").status() == 401
  })
}

test "a revocation is never skipped, even under an idempotency key that has been used" {
  with_server(() => {
    (id, keyed) = (open_account("ann", "counter"), admin().with_header("idempotency-key", "k"))
    for _ in 0..2 {
      ann = signed_in("ann", id)
      expect keyed.delete("/accounts/{id}/token").status() == 204
      expect ann.get("/stocktakes").status() == 401
    }
  })
}

test "there is one admin, with one token" {
  with_server(() => {
    expect admin().post("/accounts", `{"name":"eve","role":"admin"}`).status() == 400
    expect admin().post("/accounts/1/token", "").status() == 404
  })
}

// The library signs a slow sender in again once their body is in, and has them retry if that fails.
test "a recount whose body arrives after its token was revoked isn't saved" {
  with_server(() => {
    (crew, id) = (hire_crew(), open_account("eve", "auditor"))
    (path, eve) = (crew.begin([department("A", 1, 1)]), signed_in("eve", id))
    count_all(crew.ann, path, "A", 1, 100)
    statuses = tasks.map_index(2, i => {
      if i == 0 {
        body = `{"shelf":"A1","kind":"suspicion","units":7}`
        return eve.with_slow_body(20s).post("{path}/recounts", body).status()
      }

      wait(5s)
      admin().delete("/accounts/{id}/token").status()
    })

    expect statuses == [503, 204]
    expect crew.sue.get("{path}/summary").int_at("corrected_units") == 100
  })
}
