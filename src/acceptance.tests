import keys
import tasks
import server/scenarios { kill, start }
import ./estimate
import ./old_database { old_stores, with_old_database }
import ./scene {
  Crew, admin, count, count_all, department, hire, hire_crew, is_refused, server_keys, with_server,
}

with scenarios
with Keys, keys.KeyChecks = server_keys()

test "a night's count, from the first shelf to acceptance" {
  with_server(() => {
    crew = hire_crew()
    path = crew.begin([department("A", 10, 2), department("B", 2, 2)])
    count_all(crew.ann, path, "A", 10, 100)
    crew.audit(path, 100)
    expect is_refused(crew.accept(path), "uncounted_shelves")
    expect crew.client.get("{path}/summary").json_at("estimate") == "null"

    _ = count(crew.ann, path, "B1", 110)
    _ = count(crew.ann, path, "B2", 90)
    _ = crew.recount(path, "B1", "random", 100)
    _ = crew.recount(path, "B2", "suspicion", 100)
    expect is_refused(crew.accept(path), "short_sample")

    crew.audit(path, 100)
    expect crew.client.post("{path}/acceptance", "").status() == 403
    expect crew.accept(path).status() == 204

    // B's two mistakes leave its total right, and are still an error of 20 in the store's 1,200.
    kill()
    start([])
    summary = crew.client.get("{path}/summary")
    expect summary.json_at("estimate") == `{"error_units":20,"error_percent":1.67}`
    expect summary.json_at("acceptable") == "true" and summary.json_at("accepted_at") != "null"
    expect summary.int_at("counted_units") == 1200 and summary.int_at("corrected_units") == 1200
    expect summary.json_at("departments.1")
      == `{"id":2,"name":"B","goods":"grocery","shelves":2,"required_sample":2,"restarts":0,`
        + `"counted_shelves":2,"sampled_shelves":2,"counted_units":200,"corrected_units":200,`
        + `"found_error_units":20,"estimate":{"error_units":20,"error_percent":10.00}}`
    expect hire("rival", "client").get("{path}/summary").status() == 404
    for other in [crew.ann, crew.al] { expect other.get("{path}/summary").status() == 403 }
  })
}

test "recounts on suspicion correct the totals, and leave the estimate alone" {
  with_server(() => {
    crew = hire_crew()
    path = crew.begin([department("A", 4, 1)])
    count_all(crew.ann, path, "A", 4, 100)
    (drawn, other) = (crew.labels(path, "to_recount")[0], crew.labels(path, "done")[0])
    crew.audit(path, 80)
    before = crew.sue.get("{path}/summary")
    expect before.json_at("estimate") == `{"error_units":80,"error_percent":25.00}`
    expect before.int_at("corrected_units") == 380

    _ = crew.recount(path, drawn, "suspicion", 100)
    _ = crew.recount(path, other, "suspicion", 5000)
    after = crew.sue.get("{path}/summary")
    expect after.json_at("estimate") == before.json_at("estimate")
    expect after.int_at("counted_units") == 400 and after.int_at("corrected_units") == 5300
    expect after.json_at("obstacles") == `["over_tolerance"]`
    expect is_refused(crew.accept(path), "over_tolerance")
  })
}

test "errors that are found on suspicion show in the summary, though the totals agree" {
  with_server(() => {
    crew = hire_crew()
    path = crew.begin([department("A", 5, 1)], tolerance: 1)
    count_all(crew.ann, path, "A", 5, 100)
    expect crew.client.get("{path}/summary").int_at("found_error_units") == 0
    crew.suspect_others(path, [160, 40, 150, 50])
    crew.audit(path, 100)

    summary = crew.client.get("{path}/summary")
    expect summary.int_at("counted_units") == 500 and summary.int_at("corrected_units") == 500
    expect summary.json_at("estimate") == `{"error_units":0,"error_percent":0.00}`
    expect summary.json_at("acceptable") == "false"
    expect summary.int_at("found_error_units") == 220
    expect summary.int_at("departments.0.found_error_units") == 220
    expect is_refused(crew.accept(path), "found_too_much")
  })
}

test "nothing changes an accepted store, even a recount that races its acceptance" {
  with_server(() => {
    crew = hire_crew()
    path = crew.begin([department("A", 1, 1)])
    count_all(crew.ann, path, "A", 1, 100)
    crew.audit(path, 100)
    totals = tasks.map_index(3, i => {
      if i == 1 { _ = crew.recount(path, "A1", "suspicion", 99) } else { _ = crew.accept(path) }
      if i == 1 {
        none
      } else {
        some(crew.client.get("{path}/summary").int_at("corrected_units"))
      }
    })

    expect is_refused(crew.recount(path, "A1", "suspicion", 8), "already_accepted")
    expect is_refused(count(crew.ann, path, "A1", 8), "already_accepted")
    expect is_refused(crew.accept(path), "already_accepted")
    final = crew.client.get("{path}/summary").int_at("corrected_units")
    expect totals == [some(final), none, some(final)]
  })
}

test "a store with a margin is accepted only if its estimate plus that is within the tolerance" {
  with_server(() => {
    crew = hire_crew()
    tolerances: List<estimate.Percent> = [37.49, 37.5]
    paths = tolerances.map(each => crew.begin_with_margin([department("A", 8, 2)], each))
    for path in paths {
      count_all(crew.ann, path, "A", 8, 100)
      _ = crew.recount(path, crew.labels(path, "to_recount")[0], "random", 100)
      expect crew.client.get("{path}/summary").json_at("margin") == "null"
      expect is_refused(crew.accept(path), "short_sample")

      crew.audit(path, 100)
      summary = crew.client.get("{path}/summary")
      expect summary.json_at("estimate") == `{"error_units":0,"error_percent":0.00}`
      expect summary.json_at("margin") == `{"units":300,"upper_percent":37.50}`
    }

    summary = crew.client.get("{paths[0]}/summary")
    expect summary.json_at("obstacles") == `["unproven"]`
      and summary.json_at("acceptable") == "false"
    expect is_refused(crew.accept(paths[0]), "unproven")
    expect crew.accept(paths[1]).status() == 204
  })
}

fn obstacles(crew: Crew, path: Str) -> Text {
  crew.client.get("{path}/summary").json_at("obstacles")
}

test "a store isn't accepted until what's been found is within its tolerance" {
  with_server(() => {
    crew = hire_crew()
    path = crew.begin([department("A", 10, 2)])
    count_all(crew.ann, path, "A", 10, 100)
    undrawn = crew.labels(path, "done")
    crew.suspect_others(path, [50, 150])
    crew.audit(path, 100)

    summary = crew.client.get("{path}/summary")
    expect summary.int_at("estimate.error_units") == 0
    expect summary.int_at("found_error_units") == 100 and summary.int_at("corrected_units") == 1000
    expect summary.json_at("acceptable") == "false"
    expect obstacles(crew, path) == `["found_too_much"]`
    expect is_refused(crew.accept(path), "found_too_much")
    expect crew.sue.get("{path}/departments-to-recount").text_at("items.0.name") == "A"

    // That's 21 in 999, and then 20 in 1,000.
    _ = crew.recount(path, undrawn[0], "suspicion", 89)
    _ = crew.recount(path, undrawn[1], "suspicion", 110)
    expect obstacles(crew, path) == `["found_too_much"]`
    _ = crew.recount(path, undrawn[0], "suspicion", 90)
    expect crew.accept(path).status() == 204
  })
}

test "too much that's found comes after a short sample, and before a margin" {
  with_server(() => {
    crew = hire_crew()
    path = crew.begin_with_margin([department("A", 10, 2)], tolerance: 2)
    count_all(crew.ann, path, "A", 10, 100)
    undrawn = crew.labels(path, "done")
    crew.suspect_others(path, [50, 150])
    _ = crew.recount(path, crew.labels(path, "to_recount")[0], "random", 100)
    expect obstacles(crew, path) == `["short_sample"]`

    crew.audit(path, 100)
    expect obstacles(crew, path) == `["found_too_much"]`
    expect crew.client.get("{path}/summary").json_at("margin")
      == `{"units":400,"upper_percent":40.00}`
    expect is_refused(crew.widen(path), "no_widening_needed")

    for shelf in undrawn[..2] { _ = crew.recount(path, shelf, "suspicion", 100) }
    expect obstacles(crew, path) == `["unproven"]`
  })
}

test "a store that was accepted before found errors counted still has no obstacles" {
  found_errors: Sql = """
    insert into recount (stocktake_id, count_id, auditor_id, kind, units)
    select shelf.stocktake_id, shelf_count.id, 1, 'suspicion', found.units
    from (values ('A1', 50), ('A2', 150)) found (label, units)
    join shelf using (label) join shelf_count on shelf_id = shelf.id
    """
  stores = old_stores(shelves: 10, tolerance: 2, before_acceptance: [found_errors])
  with_old_database(:before_found_too_much, stores, () => {
    accepted = admin().get("/stocktakes/2/summary")
    expect accepted.int_at("found_error_units") == 100
    expect accepted.json_at("acceptable") == "true" and accepted.json_at("obstacles") == "[]"
    expect is_refused(admin().post("/stocktakes/1/acceptance", ""), "found_too_much")
  })
}
