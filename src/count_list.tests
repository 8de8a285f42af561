import keys
import server/scenarios
import ./old_database { old_stores, with_old_database }
import ./scene { admin, amend_recount, count_all, department, hire_crew, server_keys, with_server }

with scenarios
with Keys, keys.KeyChecks = server_keys()

test "each count is listed with just its own recounts, oldest first, on whichever page it is" {
  with_server(() => {
    crew = hire_crew()
    path = crew.begin([department("A", 3, 3)])
    count_all(crew.ann, path, "A", 3, 100)
    _ = crew.recount(path, "A1", "suspicion", 90)
    _ = crew.recount(path, "A3", "random", 1000)
    _ = amend_recount(crew.al, path, "A3", 103)
    _ = crew.recount(path, "A1", "random", 101)
    _ = crew.recount(path, "A3", "suspicion", 104)

    first = crew.sue.get("{path}/counts?limit=2")
    expect first.json_at("items")
      == `[{"shelf":"A1","counter_id":4,"seconds":60,"counted_units":100,"first_units":100,`
        + `"recounts":[{"kind":"suspicion","units":90,"first_units":90},`
        + `{"kind":"random","units":101,"first_units":101}],"corrected_units":101},`
        + `{"shelf":"A2","counter_id":4,"seconds":60,"counted_units":100,"first_units":100,`
        + `"recounts":[],"corrected_units":100}]`

    second = crew.sue.get("{path}/counts?limit=2&after={first.text_at("next")}")
    expect second.json_at("items")
      == `[{"shelf":"A3","counter_id":4,"seconds":60,"counted_units":100,"first_units":100,`
        + `"recounts":[{"kind":"random","units":103,"first_units":1000},`
        + `{"kind":"suspicion","units":104,"first_units":104}],"corrected_units":104}]`
    expect json.parse(second.body).at("next").opt_text() is none
  })
}

test "a count from before there were amendments is its own first figure, accepted or not" {
  with_old_database(:before_count_amendments, old_stores(), () => {
    for id in 1..=2 {
      listed = admin().get("/stocktakes/{id}/counts")
      expect List.filled_by(8, i => listed.int_at("items.{i}.first_units")) == List.filled(8, 100)
    }
  })
}

test "a recount from before they could be amended is its own first figure, accepted or not" {
  with_old_database(:before_found_too_much, old_stores(), () => {
    for id in 1..=2 {
      listed = admin().get("/stocktakes/{id}/counts")
      expect List
          .filled_by(8, i => listed.json_at("items.{i}.recounts"))
          .filter(each => each != "[]")
        == List.filled(2, copy `[{"kind":"random","units":100,"first_units":100}]`)
    }
  })
}
