// What Postgres refuses by itself. These writes go around the routes, as a faulty route's or
// another program's would.
import error
import json
import keys
import random
import sql
import server/db { Tx }
import server/scenarios
import server/test_db
import ./estimate { Percent }
import ./scene {
  Crew, add_store, breaks_rule, count, count_all, department, hire_crew, rows_read, server_keys,
  with_server, write_directly,
}

with scenarios
with Keys, keys.KeyChecks = server_keys()

// Store 1 is accepted, and store 2 could be. Store 3 is counted, and only recounted on suspicion.
// Each has one department, with the store's id, and two shelves, of which one is drawn.
fn count_three_stores() {
  crew = hire_crew()
  for name in ["A", "B", "C"] {
    path = crew.begin([department(name, 2, 1)])
    count_all(crew.ann, path, name, 2, 100)
    for number in 1..=2 { _ = crew.recount(path, "{name}{number}", "suspicion", 100) }
    if name != "C" { crew.audit(path, 100) }
  }

  expect crew.accept("/stocktakes/1").status() == 204
}

// ## Random recounts

test "the database refuses a random recount of a shelf that wasn't drawn" {
  with_server(() => {
    crew = hire_crew()
    path = crew.begin([department("A", 2, 1)])
    _ = count(crew.ann, path, "A1", 10)
    _ = crew.recount(path, "A1", "suspicion", 10)
    expect write_directly("""
      insert into recount (stocktake_id, count_id, auditor_id, kind, units)
      values (1, 1, 5, 'random', 10)
      """) fails error.Error { status: 500, .. }
  })
}

test "a recount of a shelf that wasn't drawn can't be turned into a random one" {
  with_server(() => {
    count_three_stores()
    expect breaks_rule(
      "random_recounts_are_of_drawn_shelves",
      "update recount set kind = 'random' where stocktake_id = 3",
    )
  })
}

// ## Unfinished stores

test "the database refuses an acceptance that's short of a sample, or is taken back" {
  with_server(() => {
    crew = hire_crew()
    path = crew.begin([department("A", 2, 2)])
    count_all(crew.ann, path, "A", 2, 100)
    _ = crew.recount(path, "A1", "suspicion", 100)

    // With no sample at all, there's no error to be within the tolerance.
    expect breaks_rule("accepted_within_tolerance", "update stocktake set accepted_at = now()")
    _ = crew.recount(path, "A2", "random", 100)
    expect breaks_rule("accepted_with_whole_samples", "update stocktake set accepted_at = now()")

    crew.audit(path, 100)
    expect write_directly("update stocktake set accepted_at = now()") == 1

    expect breaks_rule("acceptance_is_final", "update stocktake set accepted_at = null")
  })
}

test "the database refuses an acceptance while a shelf is uncounted" {
  with_server(() => {
    crew = hire_crew()
    path = crew.begin([department("A", 2, 1)])
    count_all(crew.ann, path, "A", 2, 100)
    crew.audit(path, 100)
    expect write_directly("update shelf_count set is_superseded = true where not is_drawn") == 1

    expect breaks_rule("accepted_with_every_count", "update stocktake set accepted_at = now()")
  })
}

test "a store isn't accepted with an uncounted shelf that its layout didn't have" {
  with_server(() => {
    count_three_stores()
    expect write_directly(
      "insert into shelf (stocktake_id, department_id, label) values (2, 2, 'B3')"
    ) == 1
    expect breaks_rule(
      "accepted_with_every_shelf",
      "update stocktake set accepted_at = now() where id = 2",
    )
  })
}

// ## Accepted stores

test "the database refuses every change to an accepted store's rows" {
  with_server(() => {
    crew = hire_crew()
    (path, _open) = (crew.begin([department("A", 2, 1)]), crew.begin([department("A", 1, 1)]))
    count_all(crew.ann, path, "A", 2, 100)
    crew.audit(path, 100)
    expect crew.accept(path).status() == 204
    accepted = crew.client.get("{path}/summary").body

    // A foreign key holds a department that has shelves in its store, so department 3 has none.
    expect write_directly("""
      insert into department (stocktake_id, name, goods, shelves, required_sample)
      values (2, 'C', 'toys', 1, 1)
      """)
      == 1

    writes: List<(Str, sql.Statement)> = [
      (
        "department_added_while_open",
        """
          insert into department (stocktake_id, name, goods, shelves, required_sample)
          values (1, 'B', 'toys', 1, 1)
          """,
      ),
      ("department_changed_while_open", "update department set shelves = 9 where id = 1"),
      ("department_changed_while_open", "update department set stocktake_id = 1 where id = 3"),
      ("shelf_in_its_store", "update department set stocktake_id = 1, name = 'B' where id = 2"),
      (
        "shelf_added_while_open",
        "insert into shelf (stocktake_id, department_id, label) values (1, 1, 'A3')",
      ),
      ("shelf_changed_while_open", "update shelf set label = 'A3' where id = 1"),
      (
        "count_added_while_open",
        """
          insert into shelf_count
            (stocktake_id, department_id, shelf_id, counter_id, units, seconds, is_superseded)
          values (1, 1, 1, 4, 7, 60, true)
          """,
      ),
      (
        "count_in_its_store",
        """
          insert into shelf_count (stocktake_id, department_id, shelf_id, counter_id, units, seconds)
          values (1, 1, 3, 4, 7, 60)
          """,
      ),
      ("count_changed_while_open", "update shelf_count set units = 7"),
      ("count_changed_while_open", "update shelf_count set is_superseded = true"),
      (
        "count_changed_while_open",
        "update shelf_count set stocktake_id = 2, department_id = 2, shelf_id = 3 where not is_drawn",
      ),
      ("count_in_its_store", "update shelf_count set stocktake_id = 2"),
      ("count_deleted_while_open", "delete from shelf_count where not is_drawn"),
      (
        "recount_added_while_open",
        """
          insert into recount (stocktake_id, count_id, auditor_id, kind, units)
          values (1, 1, 5, 'suspicion', 7)
          """,
      ),
      ("recount_changed_while_open", "update recount set units = 7"),
      ("recount_deleted_while_open", "delete from recount"),
      ("shelf_count_shelf_id_fkey", "delete from shelf where id = 1"),
      ("department_id_fkey", "delete from department where id = 1"),
      ("stocktake_id_fkey", "delete from stocktake where id = 1"),
    ]
    for (rule, write) in writes { expect breaks_rule(rule, write) }

    expect crew.client.get("{path}/summary").body == accepted
  })
}

test "an accepted store's shelf can't be recounted under an open store's id" {
  with_server(() => {
    count_three_stores()
    expect breaks_rule(
      "recount_in_its_store",
      """
        insert into recount (stocktake_id, count_id, auditor_id, kind, units)
        values (2, 1, 5, 'suspicion', 7)
        """,
    )
  })
}

test "a store's row can't be replaced, to accept it or to open it again" {
  with_server(() => {
    count_three_stores()
    for (id, rule) in [(3, "stocktake_begins_open"), (1, "stocktake_deleted_while_open")] {
      expect breaks_rule(rule, """
        with gone as (delete from stocktake where id = {id} returning *)
        insert into stocktake (id, store, day, client_id, tolerance_percent, accepted_at)
        select id, store, day, client_id, tolerance_percent,
          case when accepted_at is null then now() end
        from gone
        """)
    }
  })
}

// ## Amendments

// Count 1 is drawn, count 2 was recounted on suspicion, and count 3 is neither.
test "a figure isn't changed once it's drawn or recounted" {
  with_server(() => {
    crew = hire_crew()
    path = crew.begin([department("A", 1, 1), department("B", 3, 1)])
    count_all(crew.ann, path, "A", 1, 100)
    count_all(crew.ann, path, "B", 2, 100)
    _ = crew.recount(path, "B1", "suspicion", 100)
    for id in 1..=2 {
      expect breaks_rule(
        "count_is_amended_before_its_audit",
        "update shelf_count set first_units = units, units = 7 where id = {id}",
      )
    }

    expect write_directly("update shelf_count set first_units = units, units = 7 where id = 3") == 1
  })
}

test "a count's first figure isn't lost or changed, whether it has been amended or not" {
  is_amended = each(false, true)
  with_server(() => {
    crew = hire_crew()
    path = crew.begin([department("A", 2, 1)])
    count_all(crew.ann, path, "A", 1, 1000)
    if is_amended {
      expect scene.amend_count(crew.ann, path, "A1", 100).status() == 204
    }

    rule = "count_keeps_its_first_figure"
    expect breaks_rule(rule, "update shelf_count set first_units = 7")
    expect breaks_rule(rule, "update shelf_count set first_units = null, units = 7")
  })
}

// Recount 1 is random and recount 2 is on suspicion, of one shelf. Recount 3 is another's random
// one.
test "a recount is only changed while it's random and its shelf's latest, and keeps its first figure" {
  is_amended = each(false, true)
  with_server(() => {
    crew = hire_crew()
    path = crew.begin([department("A", 2, 2)])
    count_all(crew.ann, path, "A", 2, 100)
    for kind in ["random", "suspicion"] { _ = crew.recount(path, "A1", kind, 100) }
    _ = crew.recount(path, "A2", "random", 1000)
    for id in 1..=2 {
      expect breaks_rule(
        "recount_is_amended_while_latest",
        "update recount set first_units = units, units = 7 where id = {id}",
      )
    }

    if is_amended {
      expect scene.amend_recount(crew.al, path, "A2", 100).status() == 204
    }

    rule = "recount_keeps_its_first_figure"
    expect breaks_rule(rule, "update recount set first_units = 7 where id = 3")
    expect breaks_rule(rule, "update recount set first_units = null, units = 7 where id = 3")
  })
}

// ## Any write to one row

const columns: List<(Literal, List<Literal>)> = [
  ("stocktake", ["store", "accepted_at"]),
  ("department", ["stocktake_id", "name"]),
  ("shelf", ["stocktake_id", "department_id", "label"]),
  ("shelf_count", ["stocktake_id", "department_id", "shelf_id", "is_drawn", "is_superseded"]),
  ("recount", ["stocktake_id", "count_id", "kind"]),
]

data Swap is sql.Row { id: Int, value: Text? }

// Gives each row each value that another has in this column, in every way that SQL can.
fn writes_to(table_name: Literal, column_name: Literal) -> List<Sql> {
  (rows, column) = (Sql.name(table_name), Sql.name(column_name))
  swaps = db.all<Swap>(db.unchecked("""
    select distinct stored.id, value
    from {rows} stored, (select {column}::text as value from {rows}) other
    where {column}::text is distinct from value order by 1, 2
    """))

  var writes = List<Sql>()
  for swap in swaps {
    fields = json.object().put(column_name, swap.value).finish()
    swapped: Sql = "jsonb_populate_record(stored, {fields}::text::jsonb)"
    writes.push(
      "update {rows} stored set {column} = (select {column} from {swapped}) where id = {swap.id}"
    )
    writes.push("delete from {rows} where id = {swap.id}")
    writes.push("""
      insert into {rows} select (jsonb_populate_record({swapped}, jsonb_build_object('id', 99))).*
      from {rows} stored where id = {swap.id}
      """)
    writes.push("""
      with gone as (delete from {rows} stored where id = {swap.id} returning {swapped} as swapped)
      insert into {rows} select (swapped).* from gone
      """)
  }

  writes
}

// Every row that belongs to store 1, by its own word or by its parent's.
fn first_store(edit tx: Tx) -> List<Text> {
  tx.all<Text>("""
    select stocktake::text from stocktake where id = 1
    union all select department::text from department where stocktake_id = 1
    union all select shelf::text from shelf where 1 in (stocktake_id, department_id)
    union all select shelf_count::text from shelf_count
      where 1 in (stocktake_id, department_id) or shelf_id in (1, 2)
    union all select recount::text from recount where stocktake_id = 1 or count_id in (1, 2)
    order by 1
    """)
}

// This reads a store's rows as its summary does, which goes by their `stocktake_id`.
fn harms(edit tx: Tx) -> List<Text> {
  tx.all<Text>("""
    select 'a random recount is of a shelf that was not drawn'
    from recount join shelf_count on shelf_count.id = count_id
    where kind = 'random' and not is_drawn
    union all select 'an accepted store has an uncounted shelf'
    from stocktake store join shelf on shelf.stocktake_id = store.id
    where accepted_at is not null and not exists (
      select 1 from shelf_count
      where shelf_id = shelf.id and stocktake_id = store.id and department_id = shelf.department_id
        and not is_superseded)
    union all select 'an accepted store is short of a sample'
    from stocktake store left join department on department.stocktake_id = store.id
    where accepted_at is not null and coalesce(required_sample, 1) > (
      select count(*) from shelf_count join recount on count_id = shelf_count.id
      where department_id = department.id and not is_superseded and kind = 'random'
        and shelf_count.stocktake_id = store.id and recount.stocktake_id = store.id)
    """)
}

// Says whether Postgres takes the write, with its rules checked now and not at a commit.
fn is_taken(edit tx: Tx, write: Sql) -> Bool {
  tx.savepoint(same => {
    same.execute(db.unchecked(write))
    same.execute("set constraints all immediate")
    true
  }) catch _ {
    false
  }
}

// Tries the write, and then to accept each open store, and undoes it all.
fn harms_of(write: Sql) -> List<Text> {
  db.transaction(tx => {
    tx.rollback()
    accepted = first_store(edit tx)
    if not is_taken(edit tx, write) { return List<Text>() }
    for id in 2..=3 {
      _ = is_taken(edit tx, "update stocktake set accepted_at = now() where id = {id}")
    }

    var found = harms(edit tx)
    if first_store(edit tx) != accepted { found.push("an accepted store has changed") }
    found
  })
}

test "no write to one row breaks a rule that Postgres keeps" {
  set_time_limit(5m)
  with_server(() => {
    count_three_stores()
    var found = Set<Text>()
    with db.Pool = db.new_pool(), db.Db = test_db.of_scene() {
      for (table_name, names) in columns {
        for name in names {
          for write in writes_to(table_name, name) {
            for harm in harms_of(write) { found.add("{table_name}.{name}: {harm}") }
          }
        }
      }
    }

    expect found.keys() == []
  })
}

// ## The tolerance

// Three of the department's four shelves are drawn, and Al finds these figures on them.
fn count_and_sample(crew: Crew, path: Str, name: Str, counted: Int, found: [Int; 3]) {
  count_all(crew.ann, path, name, 4, counted)
  for i, shelf in crew.labels(path, "to_recount") {
    expect crew.recount(path, shelf, "random", found[i]).status() == 201
  }
}

// Every weight is 4/3, so rounding each department's share would put the first store over.
test "the database accepts an error of exactly the tolerance, and refuses one just above it" {
  with_server(() => {
    crew = hire_crew()
    paths = [[33, 31, 32], [31, 31, 32]].map(found => {
      path = crew.begin(["A", "B", "C"].map(name => department(name, 4, 3)))
      for name in ["A", "B"] { count_and_sample(crew, path, name, 34, [35, 33, 34]) }
      count_and_sample(crew, path, "C", 32, found)
      path
    })

    expect paths.map(path => crew.sue.get("{path}/summary").json_at("estimate.error_percent"))
      == ["2.00", "2.02"]
    expect crew.accept(paths[0]).status() == 204
    expect breaks_rule(
      "accepted_within_tolerance",
      "update stocktake set accepted_at = now() where id = 2",
    )
  })
}

// Whether Postgres would let store 1 be accepted, if it had this tolerance.
fn passes_at(tolerance: Percent) -> Bool {
  with db.Pool = db.new_pool(), db.Db = test_db.of_scene() {
    db.transaction(tx => {
      tx.rollback()
      is_taken(edit tx, "update stocktake set tolerance_percent = {tolerance}, accepted_at = now()")
    })
  }
}

// Each weight is 5/3, and the largest gap is 2/9 of 270 units. That's just 60, in a store of 1,000.
test "the database accepts a margin that ends exactly at the tolerance, and no larger" {
  with_server(() => {
    crew = hire_crew()
    path = crew.begin_with_margin(["A", "B", "C"].map(name => department(name, 5, 3)), 5.99)
    for (name, units) in [("A", 90), ("B", 70), ("C", 40)] {
      count_all(crew.ann, path, name, 5, units)
      crew.audit(path, units)
    }

    expect crew.sue.get("{path}/summary").json_at("margin") == `{"units":60,"upper_percent":6.00}`
    expect breaks_rule("accepted_within_margin", "update stocktake set accepted_at = now()")
    expect passes_at(6)
  })
}

// The stores are small, so one unit more or less moves the percentage. Each shelf's last recount
// bears out its counter, so that no found error comes into it.
test "the database and the server agree on the least tolerance that a margin passes" (seed: u32) {
  set_time_limit(2m)
  with_server(() => {
    var rng = random.new(seed)
    (crew, sizes) = (hire_crew(), List.filled_by(1 + rng.below(3), _ => 1 + rng.below(7)))
    departments = List.filled_by(
      sizes.size,
      i => department("D{i}-", sizes[i], min(2 + rng.below(4), sizes[i])),
    )
    path = crew.begin_with_margin(departments, tolerance: 0)
    for i, shelves in sizes { count_all(crew.ann, path, "D{i}-", shelves, 100) }
    for shelf in crew.labels(path, "to_recount") {
      _ = crew.recount(path, shelf, "random", 90 + rng.below(21))
      for units in [rng.below(200), 100] { _ = crew.recount(path, shelf, "suspicion", units) }
    }

    least = json.decode<Percent>(crew.sue.get("{path}/summary").json_at("margin.upper_percent"))
    expect passes_at(least) and not passes_at(least - 0.01)
  })
}

// Every sample agrees, though a random recount may come before or after those on suspicion.
test "the database and the server agree on the least tolerance that found errors pass" (seed: u32) {
  set_time_limit(2m)
  with_server(() => {
    var rng = random.new(seed)
    crew = hire_crew()
    path = crew.begin([department("A", 4, 2), department("B", 3, 1)])
    count_all(crew.ann, path, "A", 4, 100)
    count_all(crew.ann, path, "B", 3, 100)
    shelves = crew.labels(path, "to_recount") + crew.labels(path, "done")
    for _ in ["before the random recounts", "and after"] {
      for shelf in shelves {
        if rng.chance(0.4) {
          _ = crew.recount(path, shelf, "suspicion", 70 + rng.below(61))
        }
      }

      crew.audit(path, 100)
    }

    summary = crew.sue.get("{path}/summary")
    found = summary.int_at("found_error_units")
    least = Percent.units((10_000 * found).ceil_div(summary.int_at("corrected_units")))
    expect passes_at(least) and not passes_at(least - 0.01)
  })
}

test "the database accepts found errors of exactly the tolerance, and no more" {
  with_server(() => {
    crew = hire_crew()
    path = crew.begin([department("A", 10, 2)], tolerance: 1.99)
    count_all(crew.ann, path, "A", 10, 100)
    crew.suspect_others(path, [90, 110])
    crew.audit(path, 100)
    expect breaks_rule("accepted_within_found_errors", "update stocktake set accepted_at = now()")
    expect passes_at(2)
  })
}

// ## What the rules cost

// How many rows the rules read to accept tonight's store, which came after the last statistics.
fn cost_of_acceptance(
  earlier_shelves: Int,
  departments: Int,
  shelves: Int,
  with_margin: Bool,
) -> Int {
  with db.Pool = db.new_pool(), db.Db = test_db.of_scene() {
    add_store(1, 10, earlier_shelves / 10)
    _ = db.execute("analyze stocktake, department, shelf, shelf_count, recount")
    add_store(2, departments, shelves)
    _ = db.execute("update stocktake set with_margin = {with_margin} where id = 2")
    db.transaction(tx => {
      before = rows_read(edit tx)
      expect is_taken(edit tx, "update stocktake set accepted_at = now() where id = 2")
      rows_read(edit tx) - before
    })
  }
}

// Each stored shelf has a count and a recount. Together, the rules read about six rows a shelf, or
// just under eight with a margin, so a new rule has to be allowed its own few. One that scanned the
// recounts for each department would add 200.
test "accepting a store of 200 departments doesn't read every recount for each of them" {
  set_time_limit(2m)
  with_margin = each(false, true)
  (stored_shelves, most_rows_per_shelf) = (2000 + 200 * 5, 8)
  with_server(() => {
    expect cost_of_acceptance(earlier_shelves: 2000, departments: 200, shelves: 5, with_margin)
      < most_rows_per_shelf * stored_shelves
  })
}

// A rule may scan a table, but not once for each of another's rows.
test "the work of accepting a store grows no faster than the tables" {
  set_time_limit(2m)
  (earlier_shelves, departments) = (each(10, 500, 10_000), each(1, 20, 200))
  with_margin = each(false, true)
  with_server(() => {
    cost =
      cost_of_acceptance(earlier_shelves, departments, shelves: 2000 / departments, with_margin)
    expect cost < 20 * (earlier_shelves + 2000)
  })
}
