import keys
import server/access_test { Customer }
import server/scenarios
import ./scene {
  admin, count, count_all, department, hire, layout, open_account, server_keys, signed_in,
  with_server,
}

with scenarios
with Keys, keys.KeyChecks = server_keys()

// A client whose store has a department to recount, a shelf to sample and one to count.
fn set_up_client(name: Str) -> Customer {
  client_id = open_account(name, "client")
  crew = scene.Crew {
    sue: hire("sue", "supervisor"),
    ann: hire("ann", "counter"),
    al: hire("al", "auditor"),
    client: signed_in(name, client_id),
    client_id,
  }

  departments = [department("{name}A", 1, 1), department("{name}B", 2, 1)]
  path =
    "/stocktakes/{crew.sue.post("/stocktakes", layout(client_id, departments, name)).int_at("id")}"
  count_all(crew.ann, path, "{name}A", 1, 10)
  crew.audit(path, 20)
  _ = count(crew.ann, path, "{name}B1", 10)
  _ = crew.sue.post("/stocktakes", layout(client_id, departments, name))
  _ = crew.client.get("/stocktakes?after={crew.client.get("/stocktakes?limit=1").text_at("next")}")
  _ = crew.ann.get("/standings/grocery")

  Customer {
    people: [crew.client],
    staff: [admin(), crew.sue, crew.ann, crew.al],
    staff_only: [
      "/* except /healthz /stocktakes /stocktakes/:id /stocktakes/:id/summary",
      "POST /stocktakes",
    ],
    refused: [
      (crew.sue, "POST DELETE /accounts/*"),
      (crew.ann, "POST DELETE /* except /stocktakes/:id/counts"),
      (crew.al, "POST DELETE /* except /stocktakes/:id/recounts"),
      (
        crew.ann,
        "GET /* except /healthz /stocktakes /stocktakes/:id /stocktakes/:id/shelves /standings/*",
      ),
      (crew.al, "GET /* except /healthz /stocktakes /stocktakes/:id /stocktakes/:id/shelves"),
    ],
  }
}

// This finds each route by itself, including any that's added later.
test "each route keeps clients apart, and refuses the wrong roles" {
  set_time_limit(5m)
  access_test.run(with_server, set_up_client)
}
