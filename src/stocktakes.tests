import keys
import random
import tasks
import server/scenarios
import ./scene {
  asking_for_margin, count, count_all, department, give, hire, hire_crew, is_refused, layout,
  open_account, server_keys, signed_in, with_server,
}

with scenarios
with Keys, keys.KeyChecks = server_keys()

test "a stocktake is seen by the crew and its own client" {
  with_server(() => {
    crew = hire_crew()
    path = crew.begin([department("A", 3, 2), department("B", 1, 1, goods: "toys")])
    expect crew.ann.get(path).json_at("departments.0")
      == `{"id":1,"name":"A","goods":"grocery","shelves":3,"required_sample":2}`
    expect crew.client.get(path).text_at("store") == "High Street"
    expect crew.client.get("/stocktakes").int_at("items.size") == 1

    rival = hire("rival", "client")
    expect rival.get(path).status() == 404 and rival.get("/stocktakes").int_at("items.size") == 0
  })
}

test "a layout that can't be counted is refused" {
  with_server(() => {
    crew = hire_crew()
    good = layout(crew.client_id, [department("A", 2, 1), department("B", 2, 1)])
    expect crew.ann.post("/stocktakes", good).status() == 403
    for bad in [
      layout(crew.client_id, []),
      layout(crew.client_id, List.filled_by(201, i => department("D{i}-", 1, 1))),
      layout(crew.client_id, [department("A", 0, 1)]),
      layout(crew.client_id, [department("A", 2, 0)]),
      layout(crew.client_id, [department("A", 2, 3)]),
      layout(crew.client_id + 1, [department("A", 2, 1)]),
      good.replace("B2", "A1"),
      good.replace(`"B"`, `"A"`),
      good.replace("grocery", "Grocery"),
      good.replace(`percent":2`, `percent":100`),
      good.replace(`percent":2`, `percent":-1`),
      good.replace(`percent":2`, `percent":0.125`),
    ] {
      expect crew.sue.post("/stocktakes", bad).status() == 400
    }

    expect crew.sue.get("/stocktakes").int_at("items.size") == 0
    expect crew.sue.post("/stocktakes", good).status() == 201
  })
}

test "a store with a margin needs two sampled shelves, in a department that has more than one" {
  with_server(() => {
    crew = hire_crew()
    thin = layout(crew.client_id, [department("A", 3, 2), department("B", 2, 1)])
    expect crew.sue.post("/stocktakes", asking_for_margin(thin)).status() == 400
    for value in ["null", "1", `"true"`] {
      expect crew.sue.post("/stocktakes", "\{\"with_margin\":{value},{thin[1..]}").status() == 400
    }

    expect crew.sue.get("/stocktakes").int_at("items.size") == 0
    expect crew.sue.post("/stocktakes", thin).status() == 201
    expect crew.sue.post("/stocktakes", `{"with_margin":false,` + thin[1..]).status() == 201
    _ = crew.begin_with_margin([department("A", 3, 2), department("B", 1, 1)], tolerance: 2)

    for (id, shown) in [(1, "false"), (2, "false"), (3, "true")] {
      expect crew.ann.get("/stocktakes").json_at("items.{3 - id}.with_margin") == shown
      expect crew.ann.get("/stocktakes/{id}").json_at("with_margin") == shown
      expect crew.client.get("/stocktakes/{id}/summary").json_at("with_margin") == shown
    }
  })
}

test "a store that was set out for the wrong client can be given to the right one" {
  with_server(() => {
    (crew, best_id) = (hire_crew(), open_account("best", "client"))
    (acme, best) = (crew.client, signed_in("best", best_id))
    path = crew.begin([department("A", 3, 1)])
    count_all(crew.ann, path, "A", 2, 100)
    for _ in 0..2 { expect give(crew.sue, path, best_id).status() == 204 }

    expect acme.get(path).status() == 404 and acme.get("{path}/summary").status() == 404
    expect acme.get("/stocktakes").int_at("items.size") == 0
    expect best.get("{path}/summary").int_at("counted_units") == 200
    expect crew.ann.get("/standings/grocery").int_at("items.0.shelves") == 2

    anns_id = crew.sue.get("{path}/counts").int_at("items.0.counter_id")
    for id in [anns_id, 999] { expect give(crew.sue, path, id).status() == 400 }
    for other in [crew.ann, crew.al, acme, best] {
      expect give(other, path, crew.client_id).status() == 403
    }

    expect give(crew.sue, "/stocktakes/9", best_id).status() == 404

    _ = count(crew.ann, path, "A3", 100)
    crew.audit(path, 100)
    expect crew.accept(path).status() == 204
    for id in [crew.client_id, 999] {
      expect is_refused(give(crew.sue, path, id), "already_accepted")
    }

    expect best.get(path).int_at("client_id") == best_id
  })
}

test "a change of client that's sent again under its key doesn't undo a later one" {
  with_server(() => {
    (crew, best_id) = (hire_crew(), open_account("best", "client"))
    path = crew.begin([department("A", 1, 1)])
    keyed = crew.sue.with_header("idempotency-key", "k")
    expect give(keyed, path, best_id).status() == 204
    expect give(crew.sue, path, crew.client_id).status() == 204
    expect give(keyed, path, best_id).status() == 204
    expect crew.client.get("{path}/summary").status() == 200
    expect signed_in("best", best_id).get("{path}/summary").status() == 404
  })
}

// Three stores pass among three clients, sometimes by two requests at once.
test "only a store's present client sees it, and nothing else about it changes" (seed: u32) {
  with_server(() => {
    var rng = random.new(seed)
    crew = hire_crew()
    ids = [crew.client_id, open_account("best", "client"), open_account("coop", "client")]
    clients = [crew.client, signed_in("best", ids[1]), signed_in("coop", ids[2])]
    paths = List.filled_by(3, _ => crew.begin([department("A", 2, 1)]))
    for i, path in paths { count_all(crew.ann, path, "A", i, 100) }
    summaries = paths.map(path => crew.sue.get("{path}/summary").body)

    var owners = [ids[0]; 3]
    for _ in 0..4 {
      moved = rng.below(3)
      sent = List.filled_by(1 + rng.below(2), _ => ids[rng.below(3)])
      expect tasks
        .map(sent, id => give(crew.sue, paths[moved], id).status())
        .all(status => status == 204)
      owners[moved] = crew.sue.get(paths[moved]).int_at("client_id")
      expect sent.has(owners[moved])

      for at, client in clients {
        expect client.get("/stocktakes").int_at("items.size") == owners.count(id => id == ids[at])
        for i, path in paths {
          (plan, summary) = (client.get(path), client.get("{path}/summary"))
          if owners[i] == ids[at] {
            expect plan.status() == 200
            expect summary.body
              == summaries[i].replace("\"client_id\":{ids[0]}", "\"client_id\":{ids[at]}")
          } else {
            expect plan.status() == 404 and summary.status() == 404
          }
        }
      }
    }
  })
}
