import keys
import tasks
import server/scenarios { Reply }
import server/test_db
import server/two_worlds
import ./estimate { Percent }
import ./old_database { old_stores, with_old_database }
import ./scene {
  Crew, admin, count_all, department, hire, hire_crew, is_even, is_refused, server_keys,
  with_server,
}

with scenarios
with Keys, keys.KeyChecks = server_keys()

// Eight shelves were counted as 100, and both random recounts agree. It returns those two as well.
fn sampled_store(crew: Crew, tolerance: Percent) -> (Text, List<Text>) {
  path = crew.begin_with_margin([department("A", 8, 2)], tolerance)
  count_all(crew.ann, path, "A", 8, 100)
  drawn = crew.labels(path, "to_recount")
  crew.audit(path, 100)
  (path, drawn)
}

// Al finds these figures on the shelves that are drawn, in the layout's order.
fn find(crew: Crew, path: Str, found: [Int]) {
  shelves = crew.labels(path, "to_recount")
  expect shelves.size == found.size
  for i, shelf in shelves {
    expect crew.recount(path, shelf, "random", found[i]).status() == 201
  }
}

fn summary_of(crew: Crew, path: Str) -> Reply { crew.client.get("{path}/summary") }

// The estimate's units and percentage, and then the margin's.
fn figures(crew: Crew, path: Str) -> Text {
  summary = summary_of(crew, path)
  ["estimate.error_units", "estimate.error_percent", "margin.units", "margin.upper_percent"]
    .map(field => summary.json_at(field))
    .join(" ")
}

fn required_samples(reply: Reply) -> List<Int> {
  List.filled_by(
    reply.int_at("departments.size"),
    i => reply.int_at("departments.{i}.required_sample"),
  )
}

test "an unproven store is widened, and accepted once the extra recounts have narrowed its margin" {
  with_server(() => {
    crew = hire_crew()
    (path, first) = sampled_store(crew, 12.5)
    expect figures(crew, path) == "0 0.00 300 37.50"
    expect summary_of(crew, path).json_at("obstacles") == `["unproven"]`
    expect is_refused(crew.accept(path), "unproven")

    expect crew.widen(path).status() == 204
    summary = summary_of(crew, path)
    expect required_samples(summary) == [4] and required_samples(crew.ann.get(path)) == [4]
    expect summary.int_at("widenings") == 1 and summary.json_at("margin") == "null"
    expect summary.json_at("obstacles") == `["short_sample"]`
    expect summary.int_at("departments.0.sampled_shelves") == 2
    expect is_refused(crew.accept(path), "short_sample")

    extra = crew.labels(path, "to_recount")
    expect extra.size == 2 and not extra.any(shelf => first.has(shelf))
    expect crew.ann.get("{path}/shelves?status=done").int_at("items.size") == 8
    expect is_refused(crew.recount(path, first[0], "random", 100), "already_sampled")

    crew.audit(path, 100)
    expect figures(crew, path) == "0 0.00 100 12.50"
    expect is_refused(crew.widen(path), "no_widening_needed")
    expect crew.accept(path).status() == 204
    expect is_refused(crew.widen(path), "already_accepted")
  })
}

test "a store can be widened until every shelf is sampled, which leaves no margin" {
  with_server(() => {
    crew = hire_crew()
    (path, _) = sampled_store(crew, 12.49)
    for required in [4, 8] {
      expect summary_of(crew, path).json_at("obstacles") == `["unproven"]`
      expect crew.widen(path).status() == 204
      expect required_samples(summary_of(crew, path)) == [required]
      crew.audit(path, 100)
    }

    expect figures(crew, path) == "0 0.00 0 0.00"
    expect summary_of(crew, path).int_at("widenings") == 2
    expect crew.accept(path).status() == 204
    standings = crew.sue.get("/standings/grocery")
    expect standings.int_at("items.size") == 1 and standings.int_at("items.0.sampled_shelves") == 8
  })
}

test "every department is widened, and none is listed to recount until its wider sample is in" {
  with_server(() => {
    crew = hire_crew()
    sizes: List<(Str, Size, Int)> = [("Tins", 10, 3), ("Dairy", 5, 2), ("Kiosk", 1, 1)]
    path =
      crew.begin_with_margin(sizes.map(((name, shelves, n)) => department(name, shelves, n)), 10)
    for (name, shelves, _) in sizes { count_all(crew.ann, path, name, shelves, 100) }
    find(crew, path, [100, 80, 110, 102, 98, 100])
    expect figures(crew, path) == "110 7.03 246 22.73"
    expect summary_of(crew, path).json_at("obstacles") == `["unproven"]`
    listed = crew.sue.get("{path}/departments-to-recount")
    expect listed.int_at("items.size") == 1 and listed.text_at("items.0.name") == "Tins"

    expect crew.widen(path).status() == 204
    expect required_samples(summary_of(crew, path)) == [6, 4, 1]
    expect crew.sue.get("{path}/departments-to-recount").int_at("items.size") == 0
    expect is_refused(crew.restart(path, department_id: 1), "no_recount_needed")

    find(crew, path, [100; 5])
    expect figures(crew, path) == "55 3.48 79 8.47"
    expect crew.accept(path).status() == 204
  })
}

test "an estimate that's over the tolerance can't be widened, and a restart doubles the wider sample" {
  with_server(() => {
    crew = hire_crew()
    (path, _) = sampled_store(crew, 12.5)
    expect crew.widen(path).status() == 204
    find(crew, path, [40, 100])
    expect figures(crew, path) == "120 17.65 190 45.59"
    expect summary_of(crew, path).json_at("obstacles") == `["over_tolerance"]`
    expect is_refused(crew.widen(path), "no_widening_needed")

    expect crew.restart(path, department_id: 1).status() == 204
    expect is_refused(crew.widen(path), "no_widening_needed")
    count_all(crew.ann, path, "A", 8, 100)
    expect crew.labels(path, "to_recount").size == 8
    expect summary_of(crew, path).int_at("widenings") == 1
  })
}

test "recounts on suspicion leave the margin alone, and their shelf can still be drawn" {
  with_server(() => {
    crew = hire_crew()
    path = crew.begin_with_margin([department("A", 3, 2)], 5)
    count_all(crew.ann, path, "A", 3, 100)
    third = crew.labels(path, "done")[0]
    find(crew, path, [100, 99])
    expect figures(crew, path) == "2 0.51 50 17.43"
    for units in 81..=100 {
      expect crew.recount(path, third, "suspicion", units).status() == 201
      expect figures(crew, path) == "2 0.51 50 17.43"
    }

    expect crew.widen(path).status() == 204
    expect required_samples(summary_of(crew, path)) == [3]
    expect crew.labels(path, "to_recount") == [third]
    crew.audit(path, 100)
    expect figures(crew, path) == "1 0.34 0 0.34"
  })
}

test "only supervisors can widen a store, and two who ask at once widen it once" {
  with_server(() => {
    crew = hire_crew()
    ((path, _), (other, _)) = (sampled_store(crew, 12.5), sampled_store(crew, 12.5))
    for caller in [crew.ann, crew.al, crew.client] {
      expect caller.post("{path}/widening", "").status() == 403
    }

    expect crew.widen("/stocktakes/9").status() == 404
    supervisors = [crew.sue, hire("sam", "supervisor")]
    replies = tasks.map_index(2, i => supervisors[i].post("{path}/widening", ""))
    expect replies.count(reply => reply.status() == 204) == 1
    expect replies.count(reply => is_refused(reply, "no_widening_needed")) == 1

    summaries = [path, other].map(each => summary_of(crew, each))
    expect summaries.map(summary => required_samples(summary)) == [[4], [2]]
    expect summaries.map(summary => summary.int_at("widenings")) == [1, 0]
    expect crew.labels(path, "to_recount").size == 2 and crew.labels(other, "to_recount").is_empty()
  })
}

test "a widening whose reply was lost can be sent again" {
  with_server(() => {
    crew = hire_crew()
    ((path, _), sue) = (sampled_store(crew, 1), crew.sue.with_header("idempotency-key", "k"))
    _ = simulate(only: [:lost_reply], () => sue.post("{path}/widening", ""))
    expect sue.post("{path}/widening", "").status() == 204
    expect crew.labels(path, "to_recount").size == 2
    expect summary_of(crew, path).int_at("widenings") == 1
  })
}

// Auditors suspect every other shelf that the first draw left, and the tallies go by those shelves'
// places in their department. They find too little there to stop the widening.
test "each shelf that's left is as likely to be drawn by a widening, suspected or not" {
  set_time_limit(5m)
  with_server(() => {
    crew = hire_crew()
    path = crew.begin_with_margin(List.filled_by(40, i => department("D{i}-", 30, 10)), 0.1)
    for i in 0..40 { count_all(crew.ann, path, "D{i}-", 30, 1000) }
    left = crew.labels(path, "done")
    crew.audit(path, 1000)
    for i in 0..left.size by 2 { _ = crew.recount(path, left[i], "suspicion", 998) }

    expect crew.widen(path).status() == 204
    var tallies = [0; 20]
    for shelf in crew.labels(path, "to_recount") {
      tallies[(left.find(shelf) else panic("no shelf is drawn twice")) % 20] += 1
    }

    expect tallies.sum() == 400 and is_even(tallies)
  })
}

// The two widenings have no shelf in common.
test "no reply to a counter depends on which shelves a widening drew" {
  set_time_limit(5m)
  two_worlds.run(with_server, worlds => {
    crew = hire_crew()
    (path, _) = sampled_store(crew, 1)
    expect crew.widen(path).status() == 204
    _ = worlds.secretly_either(
      owner: crew.al,
      outsiders: [crew.ann],
      () => redraw_extra(crew, path, skipped: 0),
      () => redraw_extra(crew, path, skipped: 2),
    )
    expect is_refused(scene.count(crew.ann, path, "A1", 100), "already_counted")
    for number in 1..=8 { _ = scene.amend_count(crew.ann, path, "A{number}", 100) }
    expect scene.recount(crew.ann, path, "A1", "random", 100).status() == 403
    scene.expect_decisions_forbidden(crew.ann, path)

    worlds.also_get(["to_recount", "done"].map(status => "{path}/shelves?status={status}"))
    worlds.also_get(["/standings/grocery"])
  })
}

// Puts two of the shelves that haven't been recounted in place of the widening's.
fn redraw_extra(crew: Crew, path: Str, skipped: Int) -> Reply {
  with db.Pool = db.new_pool(), db.Db = test_db.of_scene() {
    _ = db.execute("""
      update shelf_count set is_drawn = id in (select count_id from recount) or id in (
        select id from shelf_count where id not in (select count_id from recount)
        order by id offset {skipped} limit 2)
      """)
  }

  crew.al.get("{path}/shelves")
}

// Store 1 has eight shelves, of which two are sampled, and a tolerance of 12.5%.
fn expect_no_margin() {
  summary = admin().get("/stocktakes/1/summary")
  expect summary.json_at("with_margin") == "false" and summary.json_at("margin") == "null"
  expect summary.int_at("widenings") == 0 and summary.json_at("obstacles") == "[]"
  expect is_refused(admin().post("/stocktakes/1/widening", ""), "no_widening_needed")
  expect admin().post("/stocktakes/1/acceptance", "").status() == 204
}

test "a store without a margin is judged by its estimate, and can't be widened" {
  with_server(() => {
    crew = hire_crew()
    path = crew.begin([department("A", 8, 2)], tolerance: 12.5)
    count_all(crew.ann, path, "A", 8, 100)
    crew.audit(path, 100)
    expect_no_margin()
  })
}

test "a store from before there were margins has none, whether it's open or accepted" {
  with_old_database(:before_margins, old_stores(), () => {
    expect_no_margin()
    accepted = admin().get("/stocktakes/2/summary")
    expect accepted.json_at("with_margin") == "false" and accepted.json_at("acceptable") == "true"
  })
}
