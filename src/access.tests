import keys
import server/access_test { Customer }
import server/scenarios
import server/test_db
import ./acceptance
import ./scene {
  add_store, admin, amend_count, count, count_all, department, hire, layout, open_account,
  rows_read, server_keys, signed_in, with_server,
}

with scenarios
with Keys, keys.KeyChecks = server_keys()

// A client whose store has a department to recount, a shelf to sample and one to count.
fn set_up_client(name: Str) -> Customer {
  client_id = open_account(name, "client")
  crew = scene.Crew {
    sue: hire("sue", "supervisor"),
    ann: hire("ann", "counter"),
    al: hire("al", "auditor"),
    client: signed_in(name, client_id),
    client_id,
  }

  departments = [department("{name}A", 1, 1), department("{name}B", 2, 1)]
  path =
    "/stocktakes/{crew.sue.post("/stocktakes", layout(client_id, departments, name)).int_at("id")}"
  count_all(crew.ann, path, "{name}A", 1, 10)
  crew.audit(path, 20)
  _ = scene.amend_recount(crew.al, path, "{name}A1", 21)
  _ = count(crew.ann, path, "{name}B1", 10)
  _ = amend_count(crew.ann, path, "{name}B1", 11)
  _ = scene.give(crew.sue, path, client_id)
  _ = crew.sue.post("/stocktakes", layout(client_id, departments, name))
  _ = crew.client.get("/stocktakes?after={crew.client.get("/stocktakes?limit=1").text_at("next")}")
  _ = crew.ann.get("/standings/grocery")

  Customer {
    people: [crew.client],
    staff: [admin(), crew.sue, crew.ann, crew.al],
    staff_only: [
      "/* except /healthz /stocktakes /stocktakes/:id /stocktakes/:id/summary",
      "POST /stocktakes",
    ],
    refused: [
      (crew.sue, "POST DELETE /accounts/*"),
      (crew.ann, "POST DELETE /* except /stocktakes/:id/counts /stocktakes/:id/amendments"),
      (
        crew.al,
        "POST DELETE /* except /stocktakes/:id/recounts /stocktakes/:id/recount-amendments",
      ),
      (
        crew.ann,
        "GET /* except /healthz /stocktakes /stocktakes/:id /stocktakes/:id/shelves /standings/*",
      ),
      (crew.al, "GET /* except /healthz /stocktakes /stocktakes/:id /stocktakes/:id/shelves"),
    ],
  }
}

// This finds each route by itself, including any that's added later.
test "each route keeps clients apart, and refuses the wrong roles" {
  set_time_limit(5m)
  access_test.run(with_server, set_up_client)
}

// 20,000 recounts on suspicion are spread over a store's first few counts, or over all 200. The
// counts may since have been restarted, and Postgres may have last seen the tables at any point.
test "a store's figures and the standings take a few rows a shelf, however many recounts it has" {
  set_time_limit(2m)
  (suspected, is_restarted, is_analyzed) = (each(1, 3, 200), each(false, true), each(false, true))
  with_server(() => with db.Pool = db.new_pool(), db.Db = test_db.of_scene() {
    add_store(1, departments: 2, shelves: 100)
    _ = db.execute("analyze stocktake, department, shelf, shelf_count, recount")
    _ = db.execute("alter table recount disable trigger user")
    _ = db.execute("""
      insert into recount (stocktake_id, count_id, auditor_id, kind, units)
      select 1, 1 + n % {suspected}, 1, 'suspicion', 95 from generate_series(1, 20000) n
      """)
    _ = db.execute("update shelf_count set is_superseded = {is_restarted} where department_id = 1")
    if is_analyzed { _ = db.execute("analyze shelf_count, recount") }

    db.transaction(tx => {
      caller = Caller<Ranked> { id: 1, role: :admin }
      seen = see(edit tx, caller, 1)
      at_first = rows_read(edit tx)
      _ = acceptance.load(edit tx, seen)
      after_load = rows_read(edit tx)
      expect after_load - at_first < 10 * 200

      work = tx.all<Work>("select * from {recent_work(caller, 24h)} work")
      expect work.sum(shelf => shelf.latest_units else shelf.counted_units)
        == 100 * 200 - 5 * suspected
      expect rows_read(edit tx) - after_load < 10 * 200
    })
  })
}
