// What Postgres refuses by itself. These writes go around the routes, as a faulty route's or
// another program's would.
import keys
import server/scenarios
import ./scene { breaks_rule, count_all, department, hire_crew, server_keys, with_server }

with scenarios
with Keys, keys.KeyChecks = server_keys()

// Store 1 is accepted, and store 2 could be. Store 3 is counted, and only recounted on suspicion.
// Each has one department, with the store's id, and two shelves, of which one is drawn.
fn count_three_stores() {
  crew = hire_crew()
  for name in ["A", "B", "C"] {
    path = crew.begin([department(name, 2, 1)])
    count_all(crew.ann, path, name, 2, 100)
    for number in 1..=2 { _ = crew.recount(path, "{name}{number}", "suspicion", 100) }
    if name != "C" { crew.audit(path, 100) }
  }

  expect crew.accept("/stocktakes/1").status() == 204
}

test "a recount of a shelf that wasn't drawn can't be turned into a random one" {
  with_server(() => {
    count_three_stores()
    expect breaks_rule(
      "random_recounts_are_of_drawn_shelves",
      "update recount set kind = 'random' where stocktake_id = 3",
    )
  })
}

test "an accepted store's shelf can't be recounted under an open store's id" {
  with_server(() => {
    count_three_stores()
    expect breaks_rule(
      "recount_in_its_store",
      """
        insert into recount (stocktake_id, count_id, auditor_id, kind, units)
        values (2, 1, 5, 'suspicion', 7)
        """,
    )
  })
}

test "a store isn't accepted with an uncounted shelf that its layout didn't have" {
  with_server(() => {
    count_three_stores()
    expect not breaks_rule(
      "",
      "insert into shelf (stocktake_id, department_id, label) values (2, 2, 'B3')",
    )
    expect breaks_rule(
      "accepted_with_every_shelf",
      "update stocktake set accepted_at = now() where id = 2",
    )
  })
}

test "a store's row can't be replaced, to accept it or to open it again" {
  with_server(() => {
    count_three_stores()
    for (id, rule) in [(3, "stocktake_begins_open"), (1, "stocktake_deleted_while_open")] {
      expect breaks_rule(rule, """
        with gone as (delete from stocktake where id = {id} returning *)
        insert into stocktake (id, store, day, client_id, tolerance_percent, accepted_at)
        select id, store, day, client_id, tolerance_percent,
          case when accepted_at is null then now() end
        from gone
        """)
    }
  })
}
