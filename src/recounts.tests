import keys
import server/db
import server/scenarios
import server/test_db
import ./scene { count, count_all, department, hire_crew, is_refused, server_keys, with_server }

with scenarios
with Keys, keys.KeyChecks = server_keys()

test "only a drawn shelf has a random recount, and only one" {
  with_server(() => {
    crew = hire_crew()
    path = crew.begin([department("A", 2, 1)])
    expect is_refused(crew.recount(path, "A1", "suspicion", 10), "not_counted")
    count_all(crew.ann, path, "A", 2, 10)
    (drawn, other) = (crew.labels(path, "to_recount")[0], crew.labels(path, "done")[0])
    expect is_refused(crew.recount(path, other, "random", 10), "not_drawn")

    expect crew.recount(path, drawn, "suspicion", 10).status() == 201
    expect crew.labels(path, "to_recount") == [drawn]
    expect crew.recount(path, drawn, "random", 12).status() == 201
    expect crew.labels(path, "to_recount").is_empty()
    expect is_refused(crew.recount(path, drawn, "random", 10), "already_sampled")
  })
}

test "a shelf that was recounted on suspicion can still be drawn" {
  with_server(() => {
    crew = hire_crew()
    path = crew.begin([department("A", 2, 2)])
    _ = count(crew.ann, path, "A1", 500)
    expect crew.recount(path, "A1", "suspicion", 50).status() == 201
    _ = count(crew.ann, path, "A2", 50)
    expect crew.labels(path, "to_recount") == ["A1", "A2"]
  })
}

test "only supervisors see a shelf's figures, and only auditors recount it" {
  with_server(() => {
    crew = hire_crew()
    path = crew.begin([department("A", 1, 1)])
    _ = count(crew.ann, path, "A1", 98_765)
    expect not crew.recount(path, "A1", "suspicion", 90).contains("98765")
    expect not crew.al.get("{path}/shelves").contains("98765")
    _ = crew.recount(path, "A1", "random", 91)

    expect crew.sue.get("{path}/counts").json_at("items.0")
      == `{"shelf":"A1","counter_id":4,"seconds":60,"counted_units":98765,"recounts":`
        + `[{"kind":"suspicion","units":90},{"kind":"random","units":91}],"corrected_units":91}`
    for other in [crew.al, crew.ann, crew.client] {
      expect other.get("{path}/counts").status() == 403
    }

    for other in [crew.sue, crew.ann, crew.client] {
      expect other.post("{path}/recounts", `{"shelf":"A1","kind":"suspicion","units":1}`).status()
        == 403
    }
  })
}

test "the database refuses a random recount of a shelf that wasn't drawn" {
  with_server(() => {
    crew = hire_crew()
    path = crew.begin([department("A", 2, 1)])
    _ = count(crew.ann, path, "A1", 10)
    _ = crew.recount(path, "A1", "suspicion", 10)
    with db.Pool = db.new_pool(), db.Db = test_db.of_scene() {
      expect db.execute("""
        insert into recount (stocktake_id, count_id, auditor_id, kind, units)
        values (1, 1, 5, 'random', 10)
        """) fails error.Error { status: 500, .. }
    }
  })
}
