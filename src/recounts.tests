import keys
import random
import tasks
import server/scenarios { Reply, TestClient }
import server/two_worlds
import ./scene {
  Crew, added_id, amend_recount, count, count_all, department, hire, hire_crew, is_refused,
  server_keys, with_server,
}

with scenarios
with Keys, keys.KeyChecks = server_keys()

test "only a drawn shelf has a random recount, and only one" {
  with_server(() => {
    crew = hire_crew()
    path = crew.begin([department("A", 2, 1)])
    expect is_refused(crew.recount(path, "A1", "suspicion", 10), "not_counted")
    count_all(crew.ann, path, "A", 2, 10)
    (drawn, other) = (crew.labels(path, "to_recount")[0], crew.labels(path, "done")[0])
    expect is_refused(crew.recount(path, other, "random", 10), "not_drawn")

    expect crew.recount(path, drawn, "suspicion", 10).status() == 201
    expect crew.labels(path, "to_recount") == [drawn]
    expect crew.recount(path, drawn, "random", 12).status() == 201
    expect crew.labels(path, "to_recount").is_empty()
    expect is_refused(crew.recount(path, drawn, "random", 10), "already_sampled")
  })
}

test "a shelf that was recounted on suspicion can still be drawn" {
  with_server(() => {
    crew = hire_crew()
    path = crew.begin([department("A", 2, 2)])
    _ = count(crew.ann, path, "A1", 500)
    expect crew.recount(path, "A1", "suspicion", 50).status() == 201
    _ = count(crew.ann, path, "A2", 50)
    expect crew.labels(path, "to_recount") == ["A1", "A2"]
  })
}

test "only supervisors see a shelf's figures, and only auditors recount it" {
  with_server(() => {
    crew = hire_crew()
    path = crew.begin([department("A", 1, 1)])
    _ = count(crew.ann, path, "A1", 98_765)
    expect not crew.recount(path, "A1", "suspicion", 90).contains("98765")
    expect not crew.al.get("{path}/shelves").contains("98765")
    _ = crew.recount(path, "A1", "random", 91)

    expect crew.sue.get("{path}/counts").json_at("items.0")
      == `{"shelf":"A1","counter_id":4,"seconds":60,"counted_units":98765,"first_units":98765,`
        + `"recounts":[{"kind":"suspicion","units":90,"first_units":90},`
        + `{"kind":"random","units":91,"first_units":91}],"corrected_units":91}`
    for other in [crew.al, crew.ann, crew.client] {
      expect other.get("{path}/counts").status() == 403
    }

    for other in [crew.sue, crew.ann, crew.client] {
      expect other.post("{path}/recounts", `{"shelf":"A1","kind":"suspicion","units":1}`).status()
        == 403
    }
  })
}

// In one world Ann's figures are right, and in the other they're far over the tolerance. Department
// A is sampled in full, B is drawn and partly recounted, and C isn't finished.
test "no reply to an auditor depends on a counter's figures" {
  set_time_limit(5m)
  two_worlds.run(with_server, worlds => {
    crew = hire_crew()
    path = crew.begin([department("A", 1, 1), department("B", 6, 3), department("C", 2, 1)])
    _ = worlds.secretly_either(
      owner: crew.sue,
      outsiders: [crew.al],
      () => count_odd_shelves(crew.ann, path, [100; 5], seconds: 60),
      () => count_odd_shelves(crew.ann, path, [170, 0, 99, 1_000_000, 0], seconds: 5),
    )
    for shelf in ["B2", "B4", "B6"] { _ = count(crew.ann, path, shelf, 100) }

    for shelf in ["A1", "B1", "C1"] {
      expect crew.recount(path, shelf, "suspicion", 100).status() == 201
    }

    for shelf in crew.labels(path, "to_recount")[..2] {
      expect crew.recount(path, shelf, "random", 100).status() == 201
    }

    expect is_refused(crew.recount(path, "A1", "random", 100), "already_sampled")
    amended = ["A1", "B1", "B2", "B3", "B4", "B5", "B6", "C1"].map(
      shelf => amend_recount(crew.al, path, shelf, 99).status()
    )
    expect amended.count(status => status == 204) == 1
    expect is_refused(crew.recount(path, "C1", "random", 100), "not_drawn")
    expect scene.amend_count(crew.al, path, "C1", 100).status() == 403
    scene.expect_decisions_forbidden(crew.al, path)

    worlds.also_get(
      ["to_count", "to_recount", "done"].map(status => "{path}/shelves?status={status}")
    )
  })
}

// C1 gets its figure by an amendment.
fn count_odd_shelves(counter: TestClient, path: Str, units: [Int; 5], seconds: Int) -> Reply {
  for i, shelf in ["A1", "B1", "B3", "B5"] { _ = count(counter, path, shelf, units[i], seconds) }
  _ = count(counter, path, "C1", units[0], seconds)
  scene.amend_count(counter, path, "C1", units[4])
}

// Returns the path of a store whose one shelf, A1, has been counted as 100.
fn one_shelf(crew: Crew) -> Text {
  path = crew.begin([department("A", 1, 1)], tolerance: 1)
  count_all(crew.ann, path, "A", 1, 100)
  path
}

fn stored_recounts(crew: Crew, path: Str) -> Int {
  crew.sue.get("{path}/counts").int_at("items.0.recounts.size")
}

fn suspect(auditor: TestClient, path: Str, units: Int) -> Reply {
  scene.recount(auditor, path, "A1", "suspicion", units)
}

test "a recount on suspicion that's sent 500 times is stored once" {
  set_time_limit(2m)
  with_server(() => {
    crew = hire_crew()
    path = one_shelf(crew)
    first = added_id(suspect(crew.al, path, 95))
    for _ in 1..500 { expect added_id(suspect(crew.al, path, 95)) == first }
    expect stored_recounts(crew, path) == 1

    expect added_id(suspect(hire("bea", "auditor"), path, 95)) != first
    expect stored_recounts(crew, path) == 2
  })
}

test "a count has 20 recounts on suspicion, and then only its random one" {
  with_server(() => {
    crew = hire_crew()
    path = one_shelf(crew)
    ids = List.filled_by(20, i => added_id(suspect(crew.al, path, i + 1)))
    expect is_refused(suspect(crew.al, path, 21), "too_many_recounts")
    expect crew.client.get("{path}/summary").int_at("corrected_units") == 20
    expect added_id(suspect(crew.al, path, 20)) == ids[19]

    expect crew.recount(path, "A1", "random", 100).status() == 201
    expect crew.client.get("{path}/summary").int_at("corrected_units") == 100
    for units in [20, 100] {
      expect is_refused(suspect(crew.al, path, units), "too_many_recounts")
    }

    expect crew.accept(path).status() == 204
    expect is_refused(suspect(crew.al, path, 21), "already_accepted")
  })
}

test "a restart gives a shelf 20 more, and what's refused anyway is no repeat" {
  with_server(() => {
    crew = hire_crew()
    path = one_shelf(crew)
    crew.audit(path, 50)
    for units in 1..=20 { expect suspect(crew.al, path, units).status() == 201 }
    expect crew.restart(path, department_id: 1).status() == 204
    expect is_refused(suspect(crew.al, path, 20), "not_counted")

    count_all(crew.ann, path, "A", 1, 100)
    crew.audit(path, 100)
    for units in List.filled_by(19, i => 20 + i) + [100] {
      expect suspect(crew.al, path, units).status() == 201
    }

    expect is_refused(suspect(crew.al, path, 40), "too_many_recounts")
    expect stored_recounts(crew, path) == 21
    expect crew.accept(path).status() == 204
    expect is_refused(suspect(crew.al, path, 100), "already_accepted")
  })
}

test "recounts that are sent at once are neither stored twice nor over the limit" {
  with_server(() => {
    crew = hire_crew()
    (path, auditors) = (one_shelf(crew), [crew.al, hire("bea", "auditor")])
    expect Set.of(tasks.map_index(8, _ => added_id(suspect(crew.al, path, 95)))).size == 1

    statuses = tasks.map_index(30, i => suspect(auditors[i % 2], path, i).status())
    expect statuses.sorted() == List.filled(19, 201) + List.filled(11, 409)
    expect stored_recounts(crew, path) == 20
  })
}

data Sent { id: Int, auditor_id: Int, kind: Kind, units: Units }
data Listed is Json { kind: Kind, units: Units, first_units: Units }

// Two auditors find one of two figures on one of two shelves, so many recounts are repeats, and
// many miss being one in a single way.
test "repeats and the limit agree with a plain list of each shelf's recounts" (seed: u32) {
  set_time_limit(2m)
  with_server(() => {
    crew = hire_crew()
    (path, auditors) = (crew.begin([department("A", 2, 2)]), [crew.al, hire("bea", "auditor")])
    count_all(crew.ann, path, "A", 2, 100)
    var rng = random.new(seed), stored = List.filled(2, List<Sent>())
    for _ in 0..80 {
      (shelf, auditor_id, units) = (rng.below(2), rng.below(2), 99 + rng.below(2))
      edit earlier = stored[shelf]
      is_sampled = earlier.any(each => each.kind == :random)
      kind: Kind = if not is_sampled and rng.chance(0.05) { :random } else { :suspicion }
      reply = scene.recount(auditors[auditor_id], path, "A{shelf + 1}", kind.name, units)
      if earlier.last() is some(last) and last == Sent { id: last.id, auditor_id, kind, units } {
        expect added_id(reply) == last.id
      } else if kind == :suspicion and earlier.count(each => each.kind == kind) == 20 {
        expect is_refused(reply, "too_many_recounts")
      } else {
        earlier.push(Sent { id: added_id(reply), auditor_id, kind, units })
      }
    }

    listed = crew.sue.get("{path}/counts")
    for i, recounts in stored {
      expect listed.json_at("items.{i}.recounts") == json.encode(recounts.map(each => Listed {
        kind: each.kind,
        units: each.units,
        first_units: each.units,
      }))
    }
  })
}
