import keys
import tasks
import server/scenarios { Reply }
import ./old_database { old_stores, with_old_database }
import ./scene {
  Crew, admin, count_all, department, hire_crew, is_refused, server_keys, with_server,
}

with scenarios
with Keys, keys.KeyChecks = server_keys()

test "the departments to recount are those over the tolerance, by how many units they're out" {
  with_server(() => {
    crew = hire_crew()
    path = crew.begin([department("A", 1, 1), department("B", 2, 1), department("C", 5, 1)])
    count_all(crew.ann, path, "A", 1, 120)
    count_all(crew.ann, path, "B", 2, 102)
    count_all(crew.ann, path, "C", 5, 95)
    expect crew.sue.get("{path}/departments-to-recount").int_at("items.size") == 0

    crew.audit(path, 100)
    listed = crew.sue.get("{path}/departments-to-recount")
    expect listed.int_at("items.size") == 2
    expect listed.text_at("items.0.name") == "C" and listed.text_at("items.1.name") == "A"
    expect is_refused(crew.restart(path, department_id: 2), "no_recount_needed")
  })
}

test "a restarted department needs every shelf counted again, and a new sample" {
  with_server(() => {
    crew = hire_crew()
    path = crew.begin([department("A", 3, 2), department("B", 1, 1)])
    count_all(crew.ann, path, "A", 3, 150)
    count_all(crew.ann, path, "B", 1, 100)
    expect is_refused(crew.restart(path, department_id: 1), "no_recount_needed")
    crew.audit(path, 100)
    expect is_refused(crew.accept(path), "over_tolerance")

    other = crew.begin([department("A", 1, 1)])
    expect crew.restart(other, department_id: 1).status() == 404
    expect scene.restart(crew.ann, path, department_id: 1).status() == 403
    statuses = tasks.map_index(2, _ => crew.restart(path, department_id: 1).status())
    expect statuses.sorted() == [204, 409]
    expect crew.client.get("{path}/summary").int_at("restarts") == 1
    expect crew.client.get("{other}/summary").int_at("restarts") == 0
    expect crew.labels(path, "to_count") == ["A1", "A2", "A3"]
    expect is_refused(crew.recount(path, "A1", "random", 100), "not_counted")
    expect is_refused(crew.accept(path), "uncounted_shelves")

    count_all(crew.ann, path, "A", 3, 101)
    expect crew.labels(path, "to_recount").size == 3
    expect is_refused(crew.accept(path), "short_sample")
    crew.audit(path, 100)
    expect crew.accept(path).status() == 204
    summary = crew.client.get("{path}/summary")
    expect summary.json_at("estimate") == `{"error_units":3,"error_percent":0.75}`
    expect summary.int_at("counted_units") == 403 and summary.int_at("corrected_units") == 400
  })
}

// Returns the path of a store whose tolerance is 1%, and whose shelves were all counted as 100.
fn counted_store(crew: Crew, names: [Str], shelves: Size) -> Text {
  path = crew.begin(names.map(name => department(name, shelves, 1)), tolerance: 1)
  for name in names { count_all(crew.ann, path, name, shelves, 100) }
  path
}

// Each department to recount, with its estimate's `error_units` and its `found_error_units`.
fn listed(crew: Crew, path: Str) -> List<(Text, Int, Int)> {
  reply = crew.sue.get("{path}/departments-to-recount")
  List.filled_by(
    reply.int_at("items.size"),
    i => (
      reply.text_at("items.{i}.name"),
      reply.int_at("items.{i}.estimate.error_units"),
      reply.int_at("items.{i}.found_error_units"),
    ),
  )
}

fn found_in_store(crew: Crew, path: Str) -> Int {
  crew.client.get("{path}/summary").int_at("found_error_units")
}

test "errors that are found on suspicion list a department, once its sample is in" {
  with_server(() => {
    crew = hire_crew()
    path = counted_store(crew, ["A"], 5)
    crew.suspect_others(path, [160, 40, 150, 50])
    expect found_in_store(crew, path) == 220 and listed(crew, path).is_empty()
    expect is_refused(crew.restart(path, department_id: 1), "no_recount_needed")

    crew.audit(path, 100)
    expect listed(crew, path) == [("A", 0, 220)]
    expect crew.restart(path, department_id: 1).status() == 204
    expect found_in_store(crew, path) == 0 and listed(crew, path).is_empty()
  })
}

test "a found error of exactly the tolerance's share of the corrected total isn't over" {
  with_server(() => {
    crew = hire_crew()
    path = counted_store(crew, ["A"], 4)
    second = crew.labels(path, "done")[1]
    crew.suspect_others(path, [102, 98])
    crew.audit(path, 100)
    expect found_in_store(crew, path) == 4 and listed(crew, path).is_empty()

    _ = crew.recount(path, second, "suspicion", 97)
    expect listed(crew, path) == [("A", 0, 5)]
    _ = crew.recount(path, second, "suspicion", 100)
    expect found_in_store(crew, path) == 2 and listed(crew, path).is_empty()
  })
}

test "the list goes by the larger of the estimated and the found error, and then by the layout" {
  with_server(() => {
    crew = hire_crew()
    path = counted_store(crew, ["Tins", "Dairy"], 5)
    (drawn, suspected) = (crew.labels(path, "to_recount"), crew.labels(path, "done")[7])
    _ = crew.recount(path, drawn[0], "random", 90)
    _ = crew.recount(path, drawn[1], "random", 100)
    _ = crew.recount(path, suspected, "suspicion", 160)
    expect listed(crew, path) == [("Dairy", 0, 60), ("Tins", 50, 10)]
    expect found_in_store(crew, path) == 70

    _ = crew.recount(path, suspected, "suspicion", 150)
    expect listed(crew, path) == [("Tins", 50, 10), ("Dairy", 0, 50)]
  })
}

// A department's `required_sample` and its `restarts`.
fn effort(reply: Reply, department: Str) -> (Int, Int) {
  (reply.int_at("{department}.required_sample"), reply.int_at("{department}.restarts"))
}

test "each restart doubles its department's sample, and the client sees how many there were" {
  with_server(() => {
    crew = hire_crew()
    path = crew.begin([department("Tins", 5, 2), department("Jars", 3, 1)])
    count_all(crew.ann, path, "Jars", 3, 100)
    crew.audit(path, 100)
    for restarts, (drawn, required) in [(2, 4), (4, 5), (5, 5)] {
      count_all(crew.ann, path, "Tins", 5, 100)
      expect crew.labels(path, "to_recount").size == drawn
      crew.audit(path, 50)
      expect crew.client.get("{path}/summary").json_at("obstacles") == `["over_tolerance"]`
      expect effort(crew.sue.get("{path}/departments-to-recount"), "items.0") == (drawn, restarts)

      expect crew.restart(path, department_id: 1).status() == 204
      expect effort(crew.client.get("{path}/summary"), "departments.0") == (required, restarts + 1)
    }

    summary = crew.client.get("{path}/summary")
    expect effort(summary, "departments.1") == (1, 0)
    expect summary.int_at("restarts") == 3 and summary.int_at("widenings") == 0
  })
}

test "a restart clears found errors, so the same figures can then pass" {
  with_server(() => {
    crew = hire_crew()
    path = crew.begin([department("A", 10, 2)])
    count_all(crew.ann, path, "A", 10, 100)
    crew.suspect_others(path, [50, 150])
    crew.audit(path, 100)
    expect is_refused(crew.accept(path), "found_too_much")

    expect crew.restart(path, department_id: 1).status() == 204
    count_all(crew.ann, path, "A", 10, 100)
    crew.audit(path, 100)
    expect crew.accept(path).status() == 204
    summary = crew.client.get("{path}/summary")
    expect summary.int_at("found_error_units") == 0 and summary.int_at("corrected_units") == 1000
    expect summary.int_at("restarts") == 1

    standings = crew.ann.get("/standings/grocery")
    expect standings.int_at("items.0.shelves") == 20
    expect standings.int_at("items.0.sampled_shelves") == 6
    expect standings.int_at("items.0.units_per_hour") == 5850
    expect standings.json_at("items.0.error_percent") == "0.00"
  })
}

test "restarts from before they were shown are counted, and double nothing" {
  still_far_out: Sql = "update recount set units = 50 where stocktake_id = 1"
  stores = old_stores(shelves: 5, tolerance: 2, restarts: 2, before_acceptance: [still_far_out])
  with_old_database(:before_found_too_much, stores, () => {
    for id in 1..=2 {
      summary = admin().get("/stocktakes/{id}/summary")
      expect effort(summary, "departments.0") == (2, 2) and summary.int_at("restarts") == 2
    }

    expect scene.restart(admin(), "/stocktakes/1", department_id: 1).status() == 204
    expect effort(admin().get("/stocktakes/1/summary"), "departments.0") == (4, 3)
  })
}
