import keys
import tasks
import server/scenarios
import server/test_db
import ./old_database { with_old_database }
import ./scene {
  Crew, added_id, admin, amend_count, amend_recount, count, count_all, department, hire, hire_crew,
  is_refused, server_keys, with_server,
}

with scenarios
with Keys, keys.KeyChecks = server_keys()

// ## A count

// Ann has typed 1000 for A1, in a store whose three shelves will all be drawn.
fn count_slip(crew: Crew) -> Text {
  path = crew.begin([department("A", 3, 3)])
  expect count(crew.ann, path, "A1", 1000).status() == 201
  path
}

// Each item in the list of counts, with its `counted_units` and its `first_units`.
fn listed(crew: Crew, path: Str) -> List<(Text, Int, Int)> {
  reply = crew.sue.get("{path}/counts")
  List.filled_by(
    reply.int_at("items.size"),
    i => (
      reply.text_at("items.{i}.shelf"),
      reply.int_at("items.{i}.counted_units"),
      reply.int_at("items.{i}.first_units"),
    ),
  )
}

fn anns_error(crew: Crew) -> Text {
  crew.ann.get("/standings/grocery").json_at("items.0.error_percent")
}

test "an amended figure is the counter's own, and the slip is no error" {
  with_server(() => {
    crew = hire_crew()
    path = count_slip(crew)
    expect amend_count(crew.ann, path, "A1", 100).status() == 204
    summary = crew.client.get("{path}/summary")
    expect summary.int_at("counted_units") == 100 and summary.int_at("corrected_units") == 100
    expect summary.int_at("found_error_units") == 0
    expect crew.sue.get("{path}/counts").json_at("items")
      == `[{"shelf":"A1","counter_id":4,"seconds":60,"counted_units":100,"first_units":1000,`
        + `"recounts":[],"corrected_units":100}]`
    standings = crew.ann.get("/standings/grocery")
    expect standings.int_at("items.0.shelves") == 1
    expect standings.int_at("items.0.units_per_hour") == 6000

    for shelf in ["A2", "A3"] { _ = count(crew.ann, path, shelf, 100) }
    crew.audit(path, 100)
    expect crew.client.get("{path}/summary").int_at("estimate.error_units") == 0
    expect anns_error(crew) == "0.00"
    expect listed(crew, path) == [("A1", 100, 1000), ("A2", 100, 100), ("A3", 100, 100)]
    expect crew.accept(path).status() == 204
    expect is_refused(amend_count(crew.ann, path, "A1", 100), "already_accepted")
  })
}

test "a count can be amended again until the draw, and a restart begins it afresh" {
  with_server(() => {
    (crew, bob) = (hire_crew(), hire("bob", "counter"))
    path = count_slip(crew)
    _ = count(crew.ann, path, "A2", 100)
    for units in [10, 110, 110] {
      expect amend_count(crew.ann, path, "A1", units).status() == 204
    }

    expect listed(crew, path) == [("A1", 110, 1000), ("A2", 100, 100)]

    _ = count(crew.ann, path, "A3", 100)
    expect is_refused(amend_count(crew.ann, path, "A1", 100), "too_late")
    crew.audit(path, 100)
    expect is_refused(amend_count(crew.ann, path, "A1", 100), "too_late")
    summary = crew.client.get("{path}/summary")
    expect summary.json_at("estimate") == `{"error_units":10,"error_percent":3.34}`
    expect summary.int_at("found_error_units") == 10
    expect summary.json_at("obstacles") == `["over_tolerance"]` and anns_error(crew) == "3.34"

    expect crew.restart(path, department_id: 1).status() == 204
    expect is_refused(amend_count(crew.ann, path, "A1", 100), "not_counted")
    _ = count(bob, path, "A1", 90)
    expect is_refused(amend_count(crew.ann, path, "A1", 100), "not_your_count")
    expect amend_count(bob, path, "A1", 100).status() == 204
    expect listed(crew, path) == [("A1", 100, 90)] and anns_error(crew) == "3.34"
  })
}

test "a recount on suspicion ends amendments, for that shelf alone" {
  with_server(() => {
    (crew, bob) = (hire_crew(), hire("bob", "counter"))
    path = count_slip(crew)
    expect crew.recount(path, "A1", "suspicion", 100).status() == 201
    for units in [100, 1000] {
      expect is_refused(amend_count(crew.ann, path, "A1", units), "too_late")
      expect is_refused(amend_count(bob, path, "A1", units), "not_your_count")
    }

    expect crew.client.get("{path}/summary").int_at("found_error_units") == 900

    _ = count(crew.ann, path, "A2", 1000)
    expect amend_count(crew.ann, path, "A2", 100).status() == 204
    expect listed(crew, path) == [("A1", 1000, 1000), ("A2", 100, 1000)]
  })
}

test "an amendment needs a counter, a counted shelf and a count's limits" {
  with_server(() => {
    crew = hire_crew()
    path = count_slip(crew)
    unknown = amend_count(crew.ann, path, "Z9", 100)
    expect unknown.status() == 404 and unknown.text_at("code") == "unknown_shelf"
    expect amend_count(crew.ann, "/stocktakes/9", "A1", 100).status() == 404
    expect is_refused(amend_count(crew.ann, path, "A2", 100), "not_counted")
    for units in [-1, 1_000_001] {
      expect amend_count(crew.ann, path, "A1", units).status() == 400
    }

    for other in [crew.al, crew.sue, crew.client, admin()] {
      expect amend_count(other, path, "A1", 100).status() == 403
    }

    expect listed(crew, path) == [("A1", 1000, 1000)]
    for units in [0, 1_000_000] {
      expect amend_count(crew.ann, path, "A1", units).status() == 204
      expect listed(crew, path) == [("A1", units, 1000)]
    }
  })
}

test "a draw ends amendments with the same reply for all of its department, and for no other" {
  with_server(() => {
    crew = hire_crew()
    departments = [department("A", 5, 2), department("B", 2, 2)]
    (path, next_door) = (crew.begin(departments), crew.begin(departments))
    count_all(crew.ann, path, "A", 5, 100)
    _ = count(crew.ann, path, "B1", 100)
    count_all(crew.ann, next_door, "A", 1, 100)
    count_all(crew.ann, next_door, "B", 1, 100)

    for _ in ["before the random recounts", "and after"] {
      replies = List.filled_by(5, i => amend_count(crew.ann, path, "A{i + 1}", 100))
      expect replies.all(reply => is_refused(reply, "too_late") and reply.body == replies[0].body)
      crew.audit(path, 100)
    }

    expect amend_count(crew.ann, path, "B1", 7).status() == 204
    expect amend_count(crew.ann, next_door, "A1", 8).status() == 204
    expect listed(crew, path) == List.filled_by(5, i => ("A{i + 1}", 100, 100)) + [("B1", 7, 100)]
    expect listed(crew, next_door) == [("A1", 8, 100), ("B1", 100, 100)]
  })
}

test "an amended count keeps its time, and so its place in the standings' period" {
  with_server(() => with db.Pool = db.new_pool(), db.Db = test_db.of_scene() {
    crew = hire_crew()
    path = count_slip(crew)
    _ = db.execute("update shelf_count set counted_at = counted_at - interval '40 days'")
    expect amend_count(crew.ann, path, "A1", 100).status() == 204
    expect crew.sue.get("/standings/grocery?days=39").int_at("items.size") == 0
    expect crew.sue.get("/standings/grocery?days=41").int_at("items.0.units_per_hour") == 6000
  })
}

test "a count from before there were amendments can be amended" {
  old_count: Sql = """
    insert into account (name, role) values ('ann', 'counter');
    insert into stocktake (store, day, client_id, tolerance_percent)
      values ('High Street', '2027-01-01', 1, 2);
    insert into department (stocktake_id, name, goods, shelves, required_sample)
      values (1, 'A', 'grocery', 2, 1);
    insert into shelf (stocktake_id, department_id, label) values (1, 1, 'A1'), (1, 1, 'A2');
    insert into shelf_count (stocktake_id, department_id, shelf_id, counter_id, units, seconds)
      values (1, 1, 1, 2, 1000, 60)
    """
  with_old_database(:before_count_amendments, [old_count], () => {
    expect amend_count(scene.signed_in("ann", 2), "/stocktakes/1", "A1", 100).status() == 204
    expect listed(hire_crew(), "/stocktakes/1") == [("A1", 100, 1000)]
  })
}

// The supervisor looks as soon as an auditor has come into it, and that figure has to stand.
test "an amendment that races a draw or a recount is either before it, or refused" {
  is_draw = each(false, true)
  with_server(() => {
    (crew, bob) = (hire_crew(), hire("bob", "counter"))
    path = count_slip(crew)
    _ = count(bob, path, "A2", 100)
    figures = tasks.map_index(4, i => {
      if i != 1 {
        reply = amend_count(crew.ann, path, "A1", 100 + i)
        expect reply.status() == 204 or is_refused(reply, "too_late")
        return if reply.status() == 204 { 100 + i } else { 1000 }
      }

      reply = if is_draw {
        count(bob, path, "A3", 100)
      } else {
        crew.recount(path, "A1", "suspicion", 7)
      }

      expect reply.status() == 201
      listed(crew, path)[0].1
    })

    expect listed(crew, path)[0] == ("A1", figures[1], 1000)
    taken = [figures[0], figures[2], figures[3]].filter(units => units != 1000)
    expect if taken.is_empty() { figures[1] == 1000 } else { taken.has(figures[1]) }
  })
}

test "an amendment that's sent again under its key doesn't undo a later one" {
  with_server(() => {
    crew = hire_crew()
    (path, keyed) = (count_slip(crew), crew.ann.with_header("idempotency-key", "k"))
    expect amend_count(keyed, path, "A1", 10).status() == 204
    expect amend_count(crew.ann, path, "A1", 100).status() == 204
    expect amend_count(keyed, path, "A1", 10).status() == 204
    expect listed(crew, path) == [("A1", 100, 1000)]
  })
}

// ## A random recount

// All three shelves were counted as 100 and drawn, and Al has typed 1000 for A1.
fn recount_slip(crew: Crew) -> Text {
  path = crew.begin([department("A", 3, 3)])
  count_all(crew.ann, path, "A", 3, 100)
  expect crew.recount(path, "A1", "random", 1000).status() == 201
  path
}

test "an auditor amends a slip in a random recount, and the counter isn't charged for it" {
  with_server(() => {
    crew = hire_crew()
    path = recount_slip(crew)
    for units in [10, 100] {
      expect amend_recount(crew.al, path, "A1", units).status() == 204
    }

    crew.audit(path, 100)

    summary = crew.client.get("{path}/summary")
    expect summary.int_at("estimate.error_units") == 0 and summary.int_at("corrected_units") == 300
    expect crew.ann.get("/standings/grocery").json_at("items.0.error_percent") == "0.00"
    listed = crew.sue.get("{path}/counts")
    expect listed.json_at("items.0.recounts")
      == `[{"kind":"random","units":100,"first_units":1000}]`
    expect listed.json_at("items.1.recounts") == `[{"kind":"random","units":100,"first_units":100}]`

    expect crew.accept(path).status() == 204
    expect is_refused(amend_recount(crew.al, path, "A3", 100), "already_accepted")
  })
}

test "only its own auditor amends a recount, until they or its shelf have a later one" {
  with_server(() => {
    (crew, bo) = (hire_crew(), hire("bo", "auditor"))
    path = recount_slip(crew)
    expect is_refused(amend_recount(bo, path, "A1", 100), "not_your_recount")
    expect is_refused(amend_recount(crew.al, path, "A2", 100), "not_your_recount")
    unknown = amend_recount(crew.al, path, "Z9", 100)
    expect unknown.status() == 404 and unknown.text_at("code") == "unknown_shelf"
    for units in [-1, 1_000_001] {
      expect amend_recount(crew.al, path, "A1", units).status() == 400
    }

    for other in [crew.ann, crew.sue, crew.client, admin()] {
      expect amend_recount(other, path, "A1", 100).status() == 403
    }

    _ = scene.recount(bo, path, "A2", "random", 100)
    expect amend_recount(crew.al, path, "A1", 110).status() == 204
    _ = crew.recount(path, "A3", "random", 100)
    expect is_refused(amend_recount(crew.al, path, "A1", 100), "too_late")
    _ = scene.recount(bo, path, "A3", "suspicion", 100)
    expect is_refused(amend_recount(crew.al, path, "A3", 100), "too_late")
    expect crew.client.get("{path}/summary").json_at("estimate")
      == `{"error_units":10,"error_percent":3.23}`
  })
}

test "a repeat or another store's recount leaves time to amend, and a restarted count's doesn't" {
  with_server(() => {
    crew = hire_crew()
    path = crew.begin([department("A", 2, 2), department("B", 1, 1)])
    count_all(crew.ann, path, "A", 2, 100)
    count_all(crew.ann, path, "B", 1, 100)
    suspected = added_id(crew.recount(path, "A2", "suspicion", 100))
    expect is_refused(amend_recount(crew.al, path, "A2", 100), "not_your_recount")
    _ = crew.recount(path, "A1", "random", 1000)
    expect added_id(crew.recount(path, "A2", "suspicion", 100)) == suspected
    _ = recount_slip(crew)
    expect amend_recount(crew.al, path, "A1", 100).status() == 204

    _ = crew.recount(path, "B1", "random", 50)
    expect crew.restart(path, department_id: 2).status() == 204
    expect is_refused(amend_recount(crew.al, path, "A1", 101), "too_late")
    expect is_refused(amend_recount(crew.al, path, "B1", 100), "not_your_recount")
  })
}

test "a store's margin goes by an amended recount" {
  with_server(() => {
    crew = hire_crew()
    path = crew.begin_with_margin([department("A", 8, 2)], tolerance: 37.5)
    count_all(crew.ann, path, "A", 8, 100)
    drawn = crew.labels(path, "to_recount")
    for i, units in [100, 1000] { _ = crew.recount(path, drawn[i], "random", units) }
    expect amend_recount(crew.al, path, drawn[1], 100).status() == 204
    expect crew.client.get("{path}/summary").json_at("margin")
      == `{"units":300,"upper_percent":37.50}`
    expect crew.accept(path).status() == 204
  })
}

test "a widening leaves time to amend a recount, and the amendment leaves its draw alone" {
  with_server(() => {
    crew = hire_crew()
    path = crew.begin_with_margin([department("A", 8, 2)], tolerance: 12.5)
    count_all(crew.ann, path, "A", 8, 100)
    drawn = crew.labels(path, "to_recount")
    crew.audit(path, 100)
    expect crew.widen(path).status() == 204
    extra = crew.labels(path, "to_recount")

    expect is_refused(amend_recount(crew.al, path, drawn[0], 60), "too_late")
    expect amend_recount(crew.al, path, drawn[1], 60).status() == 204
    expect extra.size == 2 and crew.labels(path, "to_recount") == extra
    summary = crew.client.get("{path}/summary")
    expect summary.json_at("estimate") == `{"error_units":160,"error_percent":25.00}`
    expect summary.json_at("margin") == "null"
    expect summary.json_at("obstacles") == `["short_sample","over_tolerance"]`
  })
}

// The supervisor looks as soon as Bo has recounted the shelf, and that figure has to stand.
test "an amendment that races a later recount is either before it, or refused" {
  with_server(() => {
    (crew, bo) = (hire_crew(), hire("bo", "auditor"))
    path = recount_slip(crew)
    figures = tasks.map_index(4, i => {
      if i == 1 {
        expect scene.recount(bo, path, "A1", "suspicion", 7).status() == 201
        return crew.sue.get("{path}/counts").int_at("items.0.recounts.0.units")
      }

      reply = amend_recount(crew.al, path, "A1", 100 + i)
      expect reply.status() == 204 or is_refused(reply, "too_late")
      if reply.status() == 204 { 100 + i } else { 1000 }
    })

    listed = crew.sue.get("{path}/counts")
    expect listed.int_at("items.0.recounts.0.units") == figures[1]
    expect listed.int_at("items.0.recounts.0.first_units") == 1000
    taken = [figures[0], figures[2], figures[3]].filter(units => units != 1000)
    expect if taken.is_empty() { figures[1] == 1000 } else { taken.has(figures[1]) }
  })
}

test "a recount's amendment that's sent again undoes a later one, unless it's under its key" {
  with_server(() => {
    crew = hire_crew()
    path = crew.begin([department("A", 1, 1)])
    count_all(crew.ann, path, "A", 1, 100)
    crew.audit(path, 1000)

    keyed = crew.al.with_header("idempotency-key", "k")
    expect amend_recount(keyed, path, "A1", 10).status() == 204
    expect amend_recount(crew.al, path, "A1", 100).status() == 204
    expect amend_recount(keyed, path, "A1", 10).status() == 204
    expect crew.client.get("{path}/summary").int_at("corrected_units") == 100

    expect amend_recount(crew.al, path, "A1", 10).status() == 204
    expect crew.sue.get("{path}/counts").json_at("items.0.recounts")
      == `[{"kind":"random","units":10,"first_units":1000}]`
  })
}
