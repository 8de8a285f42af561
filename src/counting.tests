import keys
import tasks
import server/db
import server/scenarios { Reply, TestClient }
import server/test_db
import server/two_worlds
import ./scene {
  admin, amend_count, count, count_all, department, hire, hire_crew, is_even, is_refused,
  server_keys, with_server,
}

with scenarios
with Keys, keys.KeyChecks = server_keys()

test "a counter counts each shelf once" {
  with_server(() => {
    crew = hire_crew()
    path = crew.begin([department("A", 2, 1)])
    for other in [crew.al, crew.sue, crew.client] {
      expect count(other, path, "A1", 5).status() == 403
    }

    for units in [-1, 1_000_001] { expect count(crew.ann, path, "A1", units).status() == 400 }
    expect count(crew.ann, path, "A1", 5, seconds: 0).status() == 400
    expect count(crew.ann, path, "Z9", 5).text_at("code") == "unknown_shelf"
    expect count(crew.ann, "/stocktakes/9", "A1", 5).status() == 404

    expect count(crew.ann, path, "A1", 0).status() == 201
    expect is_refused(count(crew.ann, path, "A1", 6), "already_counted")
    expect crew.labels(path, "to_count") == ["A2"] and crew.labels(path, "done") == ["A1"]
  })
}

test "a department's sample is drawn by its last count" {
  with_server(() => {
    crew = hire_crew()
    path = crew.begin([department("A", 5, 3), department("B", 2, 1)])
    count_all(crew.ann, path, "A", 4, 10)
    count_all(crew.ann, path, "B", 1, 10)
    expect crew.labels(path, "to_recount").is_empty()

    expect count(crew.ann, path, "A5", 10).status() == 201
    drawn = crew.labels(path, "to_recount")
    expect drawn.size == 3 and drawn.all(label => label.starts_with("A"))
    expect crew.al.get("{path}/shelves?department_id=2").int_at("items.size") == 2
  })
}

fn statuses_shown(to: TestClient, path: Str) -> List<Text> {
  reply = to.get(path)
  List.filled_by(reply.int_at("items.size"), i => reply.text_at("items.{i}.status")).sorted()
}

test "to a counter, every counted shelf is done" {
  with_server(() => {
    crew = hire_crew()
    path = crew.begin([department("A", 5, 1)], tolerance: 1)
    count_all(crew.ann, path, "A", 5, 100)
    for query in ["", "?status=done"] {
      expect statuses_shown(crew.ann, "{path}/shelves{query}") == List.filled(5, "done")
    }

    expect statuses_shown(crew.ann, "{path}/shelves?status=to_recount").is_empty()
    for other in [crew.al, crew.sue, admin()] {
      expect statuses_shown(other, "{path}/shelves")
        == ["done", "done", "done", "done", "to_recount"]
    }
  })
}

// Puts these shelves in place of department A's sample.
fn redraw(crew: scene.Crew, path: Str, labels: [Text]) -> Reply {
  with db.Pool = db.new_pool(), db.Db = test_db.of_scene() {
    _ = db.execute("""
      update shelf_count set is_drawn = shelf_id in (select id from shelf where label = any({labels}))
      where department_id = 1
      """)
  }

  crew.al.get("{path}/shelves")
}

// The two draws have only A3 in common. Department A is partly recounted, and B isn't finished.
test "no reply to a counter depends on which shelves are still to be recounted" {
  set_time_limit(5m)
  two_worlds.run(with_server, worlds => {
    (crew, bo) = (hire_crew(), hire("bo", "counter"))
    path = crew.begin([department("A", 5, 3), department("B", 2, 1)])
    count_all(crew.ann, path, "A", 3, 100)
    for shelf in ["A4", "A5", "B1"] { _ = count(bo, path, shelf, 90) }

    _ = worlds.secretly_either(
      owner: crew.al,
      outsiders: [crew.ann],
      () => redraw(crew, path, ["A1", "A2", "A3"]),
      () => redraw(crew, path, ["A3", "A4", "A5"]),
    )
    expect crew.recount(path, "A3", "random", 101).status() == 201
    expect crew.recount(path, "A2", "suspicion", 102).status() == 201
    expect is_refused(count(crew.ann, path, "A1", 100), "already_counted")
    for shelf in ["A1", "A2", "A3", "A4", "B2"] { _ = amend_count(crew.ann, path, shelf, 100) }
    expect scene.recount(crew.ann, path, "A1", "random", 100).status() == 403
    scene.expect_decisions_forbidden(crew.ann, path)

    for status in ["to_count", "to_recount", "done"] {
      worlds.also_get(
        ["", "&limit=1", "&department_id=1"].map(rest => "{path}/shelves?status={status}{rest}")
      )
    }

    worlds.also_get(["/standings/grocery"])
  })
}

test "any shelf can be drawn" {
  with_server(() => {
    crew = hire_crew()
    path = crew.begin(List.filled_by(30, i => department("D{i}-", 2, 1)))
    for i in 0..30 { count_all(crew.ann, path, "D{i}-", 2, 10) }
    drawn = crew.labels(path, "to_recount")
    expect drawn.any(label => label.ends_with("-1")) and drawn.any(label => label.ends_with("-2"))
  })
}

// The scenes below can only afford enough draws to show a large bias. This shows a slight one.
test "every two of five counts are as likely a draw, over 100,000 seeds" {
  var tallies = Map<Int, Int>(), seeds = random.new(1)
  for _ in 0..100_000 {
    tallies.increment(draw([1, 2, 4, 8, 16], 2, seeds.next()).sum())
  }

  expect is_even(tallies.values())
}

test "a sample is added to evenly from the counts that it doesn't have, over 100,000 seeds" {
  counts = [1, 32, 2, 4, 64, 8, 16].map(id => Candidate { id, is_drawn: id >= 32 })
  var tallies = Map<Int, Int>(), seeds = random.new(1)
  for _ in 0..100_000 { tallies.increment(draw_more(counts, 4, seeds.next()).sum()) }

  expect tallies.keys().sorted() == [3, 5, 6, 9, 10, 12, 17, 18, 20, 24]
  expect is_even(tallies.values())
}

fn number_of(label: Str) -> Int {
  label.cut('-').1?.to_int() else panic("a label ends with its shelf's number")
}

// The shelves differ in all that a draw could go by: when and by whom they were counted, their
// figures, and whether they were suspected. It tallies pairs, so that a run of neighbors fails too.
test "every two of five shelves are as likely a sample, suspected or not" {
  set_time_limit(5m)
  with_server(() => {
    (crew, bo) = (hire_crew(), hire("bo", "counter"))
    pairs = [(1, 2), (1, 3), (1, 4), (1, 5), (2, 3), (2, 4), (2, 5), (3, 4), (3, 5), (4, 5)]
    var tallies = [0; 10]
    for _ in 0..3 {
      path = crew.begin(List.filled_by(200, i => department("D{i}-", 5, 2)))
      for i in 0..200 {
        _ = count(crew.ann, path, "D{i}-3", 10)
        _ = count(bo, path, "D{i}-1", 0, seconds: 1)
        _ = count(crew.ann, path, "D{i}-5", 10)
        _ = count(crew.ann, path, "D{i}-2", 9000)
        expect crew.recount(path, "D{i}-5", "suspicion", 20).status() == 201
        _ = count(crew.ann, path, "D{i}-4", 10)
      }

      for sample in crew.labels(path, "to_recount").chunks(2) {
        pair = (number_of(sample[0]), number_of(sample[1]))
        tallies[pairs.find(pair) else panic("a sample is two shelves of one department")] += 1
      }
    }

    expect tallies.sum() == 600 and is_even(tallies)
  })
}

test "a large department's sample is spread over all of its counts" {
  set_time_limit(2m)
  with_server(() => {
    crew = hire_crew()
    path = crew.begin([department("A-", 1000, 200)])
    count_all(crew.ann, path, "A-", 1000, 10)
    var tenths = [0; 10]
    for label in crew.labels(path, "to_recount") { tenths[(number_of(label) - 1) / 100] += 1 }
    expect tenths.sum() == 200 and is_even(tenths) and not tenths.has(0)
  })
}

test "counters who finish a department at once draw one sample" {
  with_server(() => {
    crew = hire_crew()
    (path, counters) = (crew.begin([department("A", 3, 2)]), [crew.ann, hire("bo", "counter")])
    statuses = tasks.map_index(6, i => count(counters[i % 2], path, "A{i / 2 + 1}", 10).status())
    expect statuses.sorted() == [201, 201, 201, 409, 409, 409]
    expect crew.labels(path, "to_recount").size == 2
  })
}

test "a count whose reply was lost can be sent again" {
  with_server(() => {
    crew = hire_crew()
    (path, ann) =
      (crew.begin([department("A", 1, 1)]), crew.ann.with_header("idempotency-key", "k"))
    _ = simulate(only: [:lost_reply], () => count(ann, path, "A1", 10))
    expect count(ann, path, "A1", 10).status() == 201
    expect crew.labels(path, "to_recount") == ["A1"]
  })
}
