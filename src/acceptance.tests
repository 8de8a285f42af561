import keys
import sql
import tasks
import server/db { Schema }
import server/scenarios { kill, start }
import server/test_db
import ./database
import ./estimate
import ./main
import ./scene {
  Crew, admin, breaks_rule, count, count_all, department, hire, hire_crew, is_refused, server_keys,
  with_server,
}

with scenarios
with Keys, keys.KeyChecks = server_keys()

test "a night's count, from the first shelf to acceptance" {
  with_server(() => {
    crew = hire_crew()
    path = crew.begin([department("A", 10, 2), department("B", 2, 2)])
    count_all(crew.ann, path, "A", 10, 100)
    crew.audit(path, 100)
    expect is_refused(crew.accept(path), "uncounted_shelves")
    expect crew.client.get("{path}/summary").json_at("estimate") == "null"

    _ = count(crew.ann, path, "B1", 110)
    _ = count(crew.ann, path, "B2", 90)
    _ = crew.recount(path, "B1", "random", 100)
    _ = crew.recount(path, "B2", "suspicion", 100)
    expect is_refused(crew.accept(path), "short_sample")

    crew.audit(path, 100)
    expect crew.client.post("{path}/acceptance", "").status() == 403
    expect crew.accept(path).status() == 204

    // B's two mistakes leave its total right, and are still an error of 20 in the store's 1,200.
    kill()
    start([])
    summary = crew.client.get("{path}/summary")
    expect summary.json_at("estimate") == `{"error_units":20,"error_percent":1.67}`
    expect summary.json_at("acceptable") == "true" and summary.json_at("accepted_at") != "null"
    expect summary.int_at("counted_units") == 1200 and summary.int_at("corrected_units") == 1200
    expect summary.json_at("departments.1")
      == `{"id":2,"name":"B","goods":"grocery","shelves":2,"required_sample":2,"restarts":0,`
        + `"counted_shelves":2,"sampled_shelves":2,"counted_units":200,"corrected_units":200,`
        + `"found_error_units":20,"estimate":{"error_units":20,"error_percent":10.00}}`
    expect hire("rival", "client").get("{path}/summary").status() == 404
    for other in [crew.ann, crew.al] { expect other.get("{path}/summary").status() == 403 }
  })
}

test "recounts on suspicion correct the totals, and leave the estimate alone" {
  with_server(() => {
    crew = hire_crew()
    path = crew.begin([department("A", 4, 1)])
    count_all(crew.ann, path, "A", 4, 100)
    (drawn, other) = (crew.labels(path, "to_recount")[0], crew.labels(path, "done")[0])
    crew.audit(path, 80)
    before = crew.sue.get("{path}/summary")
    expect before.json_at("estimate") == `{"error_units":80,"error_percent":25.00}`
    expect before.int_at("corrected_units") == 380

    _ = crew.recount(path, drawn, "suspicion", 100)
    _ = crew.recount(path, other, "suspicion", 5000)
    after = crew.sue.get("{path}/summary")
    expect after.json_at("estimate") == before.json_at("estimate")
    expect after.int_at("counted_units") == 400 and after.int_at("corrected_units") == 5300
    expect after.json_at("obstacles") == `["over_tolerance"]`
    expect is_refused(crew.accept(path), "over_tolerance")
  })
}

test "errors that are found on suspicion show in the summary, though the totals agree" {
  with_server(() => {
    crew = hire_crew()
    path = crew.begin([department("A", 5, 1)], tolerance: 1)
    count_all(crew.ann, path, "A", 5, 100)
    expect crew.client.get("{path}/summary").int_at("found_error_units") == 0
    crew.suspect_others(path, [160, 40, 150, 50])
    crew.audit(path, 100)

    summary = crew.client.get("{path}/summary")
    expect summary.int_at("counted_units") == 500 and summary.int_at("corrected_units") == 500
    expect summary.json_at("estimate") == `{"error_units":0,"error_percent":0.00}`
    expect summary.json_at("acceptable") == "false"
    expect summary.int_at("found_error_units") == 220
    expect summary.int_at("departments.0.found_error_units") == 220
    expect is_refused(crew.accept(path), "found_too_much")
  })
}

test "nothing changes an accepted store, even a recount that races its acceptance" {
  with_server(() => {
    crew = hire_crew()
    path = crew.begin([department("A", 1, 1)])
    count_all(crew.ann, path, "A", 1, 100)
    crew.audit(path, 100)
    totals = tasks.map_index(3, i => {
      if i == 1 { _ = crew.recount(path, "A1", "suspicion", 99) } else { _ = crew.accept(path) }
      if i == 1 {
        none
      } else {
        some(crew.client.get("{path}/summary").int_at("corrected_units"))
      }
    })

    expect is_refused(crew.recount(path, "A1", "suspicion", 8), "already_accepted")
    expect is_refused(count(crew.ann, path, "A1", 8), "already_accepted")
    expect is_refused(crew.accept(path), "already_accepted")
    final = crew.client.get("{path}/summary").int_at("corrected_units")
    expect totals == [some(final), none, some(final)]
  })
}

test "the database refuses an acceptance that's short of a sample, or is taken back" {
  with_server(() => {
    crew = hire_crew()
    path = crew.begin([department("A", 2, 2)])
    count_all(crew.ann, path, "A", 2, 100)
    _ = crew.recount(path, "A1", "suspicion", 100)

    // With no sample at all, there's no error to be within the tolerance.
    expect breaks_rule("accepted_within_tolerance", "update stocktake set accepted_at = now()")
    _ = crew.recount(path, "A2", "random", 100)
    expect breaks_rule("accepted_with_whole_samples", "update stocktake set accepted_at = now()")

    crew.audit(path, 100)
    with db.Pool = db.new_pool(), db.Db = test_db.of_scene() {
      expect db.execute("update stocktake set accepted_at = now()") == 1
    }

    expect breaks_rule("acceptance_is_final", "update stocktake set accepted_at = null")
  })
}

// Three of the department's four shelves are drawn, and Al finds these figures on them.
fn count_and_sample(crew: Crew, path: Str, name: Str, counted: Int, found: [Int; 3]) {
  count_all(crew.ann, path, name, 4, counted)
  for i, shelf in crew.labels(path, "to_recount") {
    expect crew.recount(path, shelf, "random", found[i]).status() == 201
  }
}

// Every weight is 4/3, so rounding each department's share would put the first store over.
test "the database accepts an error of exactly the tolerance, and refuses one just above it" {
  with_server(() => {
    crew = hire_crew()
    paths = [[33, 31, 32], [31, 31, 32]].map(found => {
      path = crew.begin(["A", "B", "C"].map(name => department(name, 4, 3)))
      for name in ["A", "B"] { count_and_sample(crew, path, name, 34, [35, 33, 34]) }
      count_and_sample(crew, path, "C", 32, found)
      path
    })

    expect paths.map(path => crew.sue.get("{path}/summary").json_at("estimate.error_percent"))
      == ["2.00", "2.02"]
    expect crew.accept(paths[0]).status() == 204
    expect breaks_rule(
      "accepted_within_tolerance",
      "update stocktake set accepted_at = now() where id = 2",
    )
  })
}

test "the database refuses an acceptance while a shelf is uncounted" {
  with_server(() => {
    crew = hire_crew()
    path = crew.begin([department("A", 2, 1)])
    count_all(crew.ann, path, "A", 2, 100)
    crew.audit(path, 100)
    with db.Pool = db.new_pool(), db.Db = test_db.of_scene() {
      expect db.execute("update shelf_count set is_superseded = true where not is_drawn") == 1
    }

    expect breaks_rule("accepted_with_every_count", "update stocktake set accepted_at = now()")
  })
}

// The tests above show that the routes refuse. These writes go around `access.lock`.
test "the database refuses every change to an accepted store's rows" {
  with_server(() => {
    crew = hire_crew()
    (path, _open) = (crew.begin([department("A", 2, 1)]), crew.begin([department("A", 1, 1)]))
    count_all(crew.ann, path, "A", 2, 100)
    crew.audit(path, 100)
    expect crew.accept(path).status() == 204
    accepted = crew.client.get("{path}/summary").body

    // A foreign key holds a department that has shelves in its store, so department 3 has none.
    expect not breaks_rule(
      "",
      """
        insert into department (stocktake_id, name, goods, shelves, required_sample)
        values (2, 'C', 'toys', 1, 1)
        """,
    )

    writes: List<(Str, sql.Statement)> = [
      (
        "department_added_while_open",
        """
          insert into department (stocktake_id, name, goods, shelves, required_sample)
          values (1, 'B', 'toys', 1, 1)
          """,
      ),
      ("department_changed_while_open", "update department set shelves = 9 where id = 1"),
      ("department_changed_while_open", "update department set stocktake_id = 1 where id = 3"),
      ("shelf_in_its_store", "update department set stocktake_id = 1, name = 'B' where id = 2"),
      (
        "shelf_added_while_open",
        "insert into shelf (stocktake_id, department_id, label) values (1, 1, 'A3')",
      ),
      ("shelf_changed_while_open", "update shelf set label = 'A3' where id = 1"),
      (
        "count_added_while_open",
        """
          insert into shelf_count
            (stocktake_id, department_id, shelf_id, counter_id, units, seconds, is_superseded)
          values (1, 1, 1, 4, 7, 60, true)
          """,
      ),
      (
        "count_in_its_store",
        """
          insert into shelf_count (stocktake_id, department_id, shelf_id, counter_id, units, seconds)
          values (1, 1, 3, 4, 7, 60)
          """,
      ),
      ("count_changed_while_open", "update shelf_count set units = 7"),
      ("count_changed_while_open", "update shelf_count set is_superseded = true"),
      (
        "count_changed_while_open",
        "update shelf_count set stocktake_id = 2, department_id = 2, shelf_id = 3 where not is_drawn",
      ),
      ("count_in_its_store", "update shelf_count set stocktake_id = 2"),
      ("count_deleted_while_open", "delete from shelf_count where not is_drawn"),
      (
        "recount_added_while_open",
        """
          insert into recount (stocktake_id, count_id, auditor_id, kind, units)
          values (1, 1, 5, 'suspicion', 7)
          """,
      ),
      ("recount_changed_while_open", "update recount set units = 7"),
      ("recount_deleted_while_open", "delete from recount"),
      ("shelf_count_shelf_id_fkey", "delete from shelf where id = 1"),
      ("department_id_fkey", "delete from department where id = 1"),
      ("stocktake_id_fkey", "delete from stocktake where id = 1"),
    ]
    for (rule, write) in writes { expect breaks_rule(rule, write) }

    expect crew.client.get("{path}/summary").body == accepted
  })
}

test "a store with a margin is accepted only if its estimate plus that is within the tolerance" {
  with_server(() => {
    crew = hire_crew()
    tolerances: List<estimate.Percent> = [37.49, 37.5]
    paths = tolerances.map(each => crew.begin_with_margin([department("A", 8, 2)], each))
    for path in paths {
      count_all(crew.ann, path, "A", 8, 100)
      _ = crew.recount(path, crew.labels(path, "to_recount")[0], "random", 100)
      expect crew.client.get("{path}/summary").json_at("margin") == "null"
      expect is_refused(crew.accept(path), "short_sample")

      crew.audit(path, 100)
      summary = crew.client.get("{path}/summary")
      expect summary.json_at("estimate") == `{"error_units":0,"error_percent":0.00}`
      expect summary.json_at("margin") == `{"units":300,"upper_percent":37.50}`
    }

    summary = crew.client.get("{paths[0]}/summary")
    expect summary.json_at("obstacles") == `["unproven"]`
      and summary.json_at("acceptable") == "false"
    expect is_refused(crew.accept(paths[0]), "unproven")
    expect crew.accept(paths[1]).status() == 204
  })
}

fn obstacles(crew: Crew, path: Str) -> Text {
  crew.client.get("{path}/summary").json_at("obstacles")
}

test "a store isn't accepted until what's been found is within its tolerance" {
  with_server(() => {
    crew = hire_crew()
    path = crew.begin([department("A", 10, 2)])
    count_all(crew.ann, path, "A", 10, 100)
    undrawn = crew.labels(path, "done")
    crew.suspect_others(path, [50, 150])
    crew.audit(path, 100)

    summary = crew.client.get("{path}/summary")
    expect summary.int_at("estimate.error_units") == 0
    expect summary.int_at("found_error_units") == 100 and summary.int_at("corrected_units") == 1000
    expect summary.json_at("acceptable") == "false"
    expect obstacles(crew, path) == `["found_too_much"]`
    expect is_refused(crew.accept(path), "found_too_much")
    expect crew.sue.get("{path}/departments-to-recount").text_at("items.0.name") == "A"

    // That's 21 in 999, and then 20 in 1,000.
    _ = crew.recount(path, undrawn[0], "suspicion", 89)
    _ = crew.recount(path, undrawn[1], "suspicion", 110)
    expect obstacles(crew, path) == `["found_too_much"]`
    _ = crew.recount(path, undrawn[0], "suspicion", 90)
    expect crew.accept(path).status() == 204
  })
}

test "too much that's found comes after a short sample, and before a margin" {
  with_server(() => {
    crew = hire_crew()
    path = crew.begin_with_margin([department("A", 10, 2)], tolerance: 2)
    count_all(crew.ann, path, "A", 10, 100)
    undrawn = crew.labels(path, "done")
    crew.suspect_others(path, [50, 150])
    _ = crew.recount(path, crew.labels(path, "to_recount")[0], "random", 100)
    expect obstacles(crew, path) == `["short_sample"]`

    crew.audit(path, 100)
    expect obstacles(crew, path) == `["found_too_much"]`
    expect crew.client.get("{path}/summary").json_at("margin")
      == `{"units":400,"upper_percent":40.00}`
    expect is_refused(crew.widen(path), "no_widening_needed")

    for shelf in undrawn[..2] { _ = crew.recount(path, shelf, "suspicion", 100) }
    expect obstacles(crew, path) == `["unproven"]`
  })
}

// Each store has ten shelves that were counted as 100, and two were found to have 50 and 150.
test "a store that was accepted before found errors counted still has no obstacles" {
  before_found_errors = database.Migrations.steps[..43]
  stores: Sql = """
    insert into stocktake (store, day, client_id, tolerance_percent)
      select 'High Street', '2027-01-01', 1, 2 from generate_series(1, 2);
    insert into department (stocktake_id, name, goods, shelves, required_sample)
      select id, 'A', 'grocery', 10, 2 from stocktake order by id;
    insert into shelf (stocktake_id, department_id, label)
      select stocktake_id, id, 'A' || n from department, generate_series(1, 10) n;
    insert into shelf_count (stocktake_id, department_id, shelf_id, counter_id, units, seconds, is_drawn)
      select stocktake_id, department_id, id, 1, 100, 60, label in ('A1', 'A2') from shelf order by id;
    insert into recount (stocktake_id, count_id, auditor_id, kind, units)
      select shelf.stocktake_id, shelf_count.id, 1, found.kind, found.units
      from (values ('A1', 'random', 100), ('A2', 'random', 100),
        ('A3', 'suspicion', 50), ('A4', 'suspicion', 150)) found (label, kind, units)
      join shelf using (label) join shelf_count on shelf_id = shelf.id;
    update stocktake set accepted_at = now() where id = 1
    """
  test_db.run(main.main, before_found_errors, inserts: [stores], () => {
    accepted = admin().get("/stocktakes/1/summary")
    expect accepted.int_at("found_error_units") == 100
    expect accepted.json_at("acceptable") == "true" and accepted.json_at("obstacles") == "[]"
    expect is_refused(admin().post("/stocktakes/2/acceptance", ""), "found_too_much")
  })
}
