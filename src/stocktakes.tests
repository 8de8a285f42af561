import keys
import server/scenarios
import ./scene { asking_for_margin, department, hire, hire_crew, layout, server_keys, with_server }

with scenarios
with Keys, keys.KeyChecks = server_keys()

test "a stocktake is seen by the crew and its own client" {
  with_server(() => {
    crew = hire_crew()
    path = crew.begin([department("A", 3, 2), department("B", 1, 1, goods: "toys")])
    expect crew.ann.get(path).json_at("departments.0")
      == `{"id":1,"name":"A","goods":"grocery","shelves":3,"required_sample":2}`
    expect crew.client.get(path).text_at("store") == "High Street"
    expect crew.client.get("/stocktakes").int_at("items.size") == 1

    rival = hire("rival", "client")
    expect rival.get(path).status() == 404 and rival.get("/stocktakes").int_at("items.size") == 0
  })
}

test "a layout that can't be counted is refused" {
  with_server(() => {
    crew = hire_crew()
    good = layout(crew.client_id, [department("A", 2, 1), department("B", 2, 1)])
    expect crew.ann.post("/stocktakes", good).status() == 403
    for bad in [
      layout(crew.client_id, []),
      layout(crew.client_id, List.filled_by(201, i => department("D{i}-", 1, 1))),
      layout(crew.client_id, [department("A", 0, 1)]),
      layout(crew.client_id, [department("A", 2, 0)]),
      layout(crew.client_id, [department("A", 2, 3)]),
      layout(crew.client_id + 1, [department("A", 2, 1)]),
      good.replace("B2", "A1"),
      good.replace(`"B"`, `"A"`),
      good.replace("grocery", "Grocery"),
      good.replace(`percent":2`, `percent":100`),
      good.replace(`percent":2`, `percent":-1`),
      good.replace(`percent":2`, `percent":0.125`),
    ] {
      expect crew.sue.post("/stocktakes", bad).status() == 400
    }

    expect crew.sue.get("/stocktakes").int_at("items.size") == 0
    expect crew.sue.post("/stocktakes", good).status() == 201
  })
}

test "a store with a margin needs two sampled shelves, in a department that has more than one" {
  with_server(() => {
    crew = hire_crew()
    thin = layout(crew.client_id, [department("A", 3, 2), department("B", 2, 1)])
    expect crew.sue.post("/stocktakes", asking_for_margin(thin)).status() == 400
    for value in ["null", "1", `"true"`] {
      expect crew.sue.post("/stocktakes", "\{\"with_margin\":{value},{thin[1..]}").status() == 400
    }

    expect crew.sue.get("/stocktakes").int_at("items.size") == 0
    expect crew.sue.post("/stocktakes", thin).status() == 201
    expect crew.sue.post("/stocktakes", `{"with_margin":false,` + thin[1..]).status() == 201
    _ = crew.begin_with_margin([department("A", 3, 2), department("B", 1, 1)], tolerance: 2)

    for (id, shown) in [(1, "false"), (2, "false"), (3, "true")] {
      expect crew.ann.get("/stocktakes").json_at("items.{3 - id}.with_margin") == shown
      expect crew.ann.get("/stocktakes/{id}").json_at("with_margin") == shown
      expect crew.client.get("/stocktakes/{id}/summary").json_at("with_margin") == shown
    }
  })
}
