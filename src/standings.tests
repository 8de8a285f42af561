import keys
import server/scenarios { Reply, TestClient, day, kill, start, wait }
import server/two_worlds
import ./scene { count, department, hire, hire_crew, is_refused, server_keys, with_server }

with scenarios
with Keys, keys.KeyChecks = server_keys()

test "counters are compared within a kind of goods, across stores" {
  with_server(() => {
    crew = hire_crew()
    (bo, cy) = (hire("bo", "counter"), hire("cy", "counter"))
    first = crew.begin([department("A", 2, 2), department("T", 1, 1, goods: "toys")])
    second = crew.begin([department("A", 1, 1), department("B", 2, 1)])
    _ = count(crew.ann, first, "A1", 110, seconds: 30)
    _ = count(crew.ann, first, "A2", 90, seconds: 30)
    _ = count(bo, first, "T1", 1)
    _ = count(bo, second, "A1", 100, seconds: 120)
    _ = count(cy, second, "B1", 100, seconds: 1)
    for path in [first, second] { crew.audit(path, 100) }

    expect crew.ann.get("/standings/grocery").json_at("items")
      == `[{"counter_id":null,"name":null,"shelves":1,"sampled_shelves":1,"units_per_hour":3000,`
        + `"error_percent":0.00,"rank":{"overall":1,"speed":2,"accuracy":1}},`
        + `{"counter_id":4,"name":"ann","shelves":2,"sampled_shelves":2,"units_per_hour":11400,`
        + `"error_percent":10.00,"rank":{"overall":2,"speed":1,"accuracy":2}},`
        + `{"counter_id":null,"name":null,"shelves":1,"sampled_shelves":0,"units_per_hour":360000,`
        + `"error_percent":null,"rank":null}]`
    expect crew.sue.get("/standings/grocery").text_at("items.0.name") == "bo"
    expect crew.ann.get("/standings").json_at("goods") == `["grocery"]`
    expect crew.sue.get("/standings").json_at("goods") == `["grocery","toys"]`
    for other in [crew.al, crew.client] { expect other.get("/standings/grocery").status() == 403 }
  })
}

test "a recount on suspicion corrects a counter's speed, and not their accuracy" {
  with_server(() => {
    crew = hire_crew()
    path = crew.begin([department("A", 1, 1), department("B", 2, 1)])
    _ = count(crew.ann, path, "A1", 100, seconds: 1800)
    _ = count(crew.ann, path, "B1", 9000, seconds: 1800)
    crew.audit(path, 100)
    _ = crew.recount(path, "B1", "suspicion", 80)
    _ = crew.recount(path, "B1", "suspicion", 90)
    standings = crew.ann.get("/standings/grocery")
    expect standings.int_at("items.0.units_per_hour") == 190
    expect standings.json_at("items.0.error_percent") == "0.00"
  })
}

test "a mistake outlasts its department's restart, until the period has passed" {
  with_server(() => {
    crew = hire_crew()
    path = crew.begin([department("A", 1, 1)])
    _ = count(crew.ann, path, "A1", 4)
    crew.audit(path, 3)
    expect crew.restart(path, department_id: 1).status() == 204
    expect crew.ann.get("/standings/grocery").json_at("items.0.error_percent") == "33.34"

    kill()
    wait(day * 31)
    start([])
    expect crew.ann.get("/standings/grocery").int_at("items.size") == 0
    expect crew.ann.get("/standings/grocery?days=32").int_at("items.size") == 1
  })
}

test "labels are compared exactly, a count may take a day, and standings cover 1 to 366 days" {
  with_server(() => {
    crew = hire_crew()
    path = crew.begin([department("A", 3, 1).replace("A2", "a1").replace("A3", "A1 ")])
    expect count(crew.ann, path, "A1", 100, seconds: 86_401).status() == 400
    expect count(crew.ann, path, "A1", 100, seconds: 86_400).status() == 201
    expect count(crew.ann, path, "a1", 100).status() == 201
    unknown = count(crew.ann, path, " A1", 100)
    expect unknown.status() == 404 and unknown.text_at("code") == "unknown_shelf"
    expect crew.labels(path, "to_count") == ["A1 "]

    for days in [0, 367] {
      expect crew.ann.get("/standings/grocery?days={days}").status() == 400
    }

    for days in [1, 366] {
      standings = crew.ann.get("/standings/grocery?days={days}")
      expect standings.int_at("items.0.shelves") == 2
      expect standings.int_at("items.0.units_per_hour") == 8
      expect standings.json_at("items.0.rank") == "null"
    }
  })
}

test "a counter comes before those who are exactly level, whichever account is older" {
  with_server(() => {
    crew = hire_crew()
    bo = hire("bo", "counter")
    path = crew.begin([department("A", 2, 2)])
    _ = count(crew.ann, path, "A1", 100)
    _ = count(bo, path, "A2", 100)
    crew.audit(path, 100)
    expect crew.ann.get("/standings/grocery").text_at("items.0.name") == "ann"
    expect bo.get("/standings/grocery").text_at("items.0.name") == "bo"
  })
}

// Bo and Cy swap their work. Bo's account is older than Ann's and Cy's is newer, so an order that
// went by ids would tell them apart. In groceries one is level with Ann and the other is faster. In
// toys one is level with her, and neither has a rank. Ann has counted no books.
test "no reply to a counter depends on whose the other standings are" {
  set_time_limit(5m)
  two_worlds.run(with_server, worlds => {
    bo = hire("bo", "counter")
    (crew, cy) = (hire_crew(), hire("cy", "counter"))
    path = crew.begin([
      department("A", 3, 3),
      department("T", 3, 1, goods: "toys"),
      department("B", 1, 1, goods: "books"),
    ])
    for shelf in ["A1", "T1"] { _ = count(crew.ann, path, shelf, 100) }

    _ = worlds.secretly_either(
      owner: crew.sue,
      outsiders: [crew.ann],
      () => share_work(path, bo, cy),
      () => share_work(path, cy, bo),
    )
    crew.audit(path, 100)
    expect is_refused(count(crew.ann, path, "A2", 100), "already_counted")
    scene.expect_decisions_forbidden(crew.ann, path)

    expect crew.ann.get("/standings/grocery").int_at("items.size") == 3
    worlds.also_get(["/standings/toys", "/standings/books"])
  })
}

fn share_work(path: Str, level: TestClient, faster: TestClient) -> Reply {
  for shelf in ["A2", "T2", "B1"] { _ = count(level, path, shelf, 100) }
  count(faster, path, "A3", 100, seconds: 30)
}

// Each counter's name, speed, error and overall rank, best first.
fn placings(crew: scene.Crew) -> List<Text> {
  reply = crew.sue.get("/standings/grocery")
  fields = ["name", "units_per_hour", "error_percent", "rank.overall"]
  List.filled_by(
    reply.int_at("items.size"),
    i => fields.map(field => reply.json_at("items.{i}.{field}")).join(" "),
  )
}

test "units that a counter missed don't add to their speed, and those they made up come off it" {
  with_server(() => {
    (crew, bob) = (hire_crew(), hire("bob", "counter"))
    path = crew.begin([department("A", 4, 4)])
    for i, counter in [crew.ann, crew.ann, bob, bob] { _ = count(counter, path, "A{i + 1}", 100) }
    crew.audit(path, 100)

    _ = crew.recount(path, "A1", "suspicion", 200)
    expect placings(crew) == [`"ann" 6000 0.00 1`, `"bob" 6000 0.00 1`]
    _ = crew.recount(path, "A2", "suspicion", 40)
    expect placings(crew) == [`"bob" 6000 0.00 1`, `"ann" 4200 0.00 2`]
  })
}
