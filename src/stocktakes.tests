import keys
import server/scenarios
import ./scene { department, hire, hire_crew, layout, server_keys, with_server }

with scenarios
with Keys, keys.KeyChecks = server_keys()

test "a stocktake is seen by the crew and its own client" {
  with_server(() => {
    crew = hire_crew()
    path = crew.begin([department("A", 3, 2), department("B", 1, 1, goods: "toys")])
    expect crew.ann.get(path).json_at("departments.0")
      == `{"id":1,"name":"A","goods":"grocery","shelves":3,"required_sample":2}`
    expect crew.client.get(path).text_at("store") == "High Street"
    expect crew.client.get("/stocktakes").int_at("items.size") == 1

    rival = hire("rival", "client")
    expect rival.get(path).status() == 404 and rival.get("/stocktakes").int_at("items.size") == 0
  })
}

test "a layout that can't be counted is refused" {
  with_server(() => {
    crew = hire_crew()
    good = layout(crew.client_id, [department("A", 2, 1), department("B", 2, 1)])
    expect crew.ann.post("/stocktakes", good).status() == 403
    for bad in [
      layout(crew.client_id, []),
      layout(crew.client_id, List.filled_by(201, i => department("D{i}-", 1, 1))),
      layout(crew.client_id, [department("A", 0, 1)]),
      layout(crew.client_id, [department("A", 2, 0)]),
      layout(crew.client_id, [department("A", 2, 3)]),
      layout(crew.client_id + 1, [department("A", 2, 1)]),
      good.replace("B2", "A1"),
      good.replace(`"B"`, `"A"`),
      good.replace("grocery", "Grocery"),
      good.replace(`percent":2`, `percent":100`),
      good.replace(`percent":2`, `percent":-1`),
      good.replace(`percent":2`, `percent":0.125`),
    ] {
      expect crew.sue.post("/stocktakes", bad).status() == 400
    }

    expect crew.sue.get("/stocktakes").int_at("items.size") == 0
    expect crew.sue.post("/stocktakes", good).status() == 201
  })
}
