// A proof can't see what SQL does, and the standings work out errors and corrected totals in SQL.
// So this keeps a crew's work in a plain list, and compares the server's replies with what the
// proved functions make of that list.
import json
import keys
import random { Rng }
import server/scenarios { TestClient }
import ./estimate { Percent }
import ./scene {
  Crew, amend_count, amend_recount, breaks_rule, count, department, hire, hire_crew, is_refused,
  server_keys, with_server,
}
import ./tally { Count, Kind, Recount, Shelves, Units }
import ./verdict { Department }

with scenarios
with Keys, keys.KeyChecks = server_keys()

table Aisle | shelves: Shelves | required_sample: Shelves | goods: Str {
  tins      | 4                | 3                        | "grocery"
  jars      | 3                | 1                        | "grocery"
  dolls     | 2                | 2                        | "toys"
}

const counters: List<Text> = ["ann", "bo", "cy"]

// One count of a shelf. It stands until its department is restarted, or the crew moves on.
data Work {
  aisle: Aisle,
  shelf: Text,
  counter: Int,
  seconds: Int,
  first_units: Units,
  count: Count,
  stands: Bool,
}

// One recount of the count at `work`, as it was first sent.
data Audit { work: Size, auditor: Size, kind: Kind, first_units: Units }

// `restarted` has an aisle for each restart in tonight's store, and `audits` has its recounts.
type Tour {
  crew: Crew,
  clients: List<TestClient>,
  auditors: List<TestClient>,
  rng: Rng,
  path: Text,
  work: List<Work>,
  restarted: List<Aisle> = [],
  audits: List<Audit> = [],
}

fn Tour.next_store(edit self) {
  @path = @crew.begin(
    Aisle.all.map(
      aisle => department(aisle.name, aisle.shelves, aisle.required_sample, aisle.goods)
    )
  )
  for edit work in @work { work.stands = false }
  @restarted.clear()
  @audits.clear()
}

fn Tour.restarts(self, aisle: Aisle) -> Int { @restarted.count(each => each == aisle) }

// Each try needs twice the sample of the one before, so a department soon has no luck left to try.
fn Tour.required_sample(self, aisle: Aisle) -> Shelves {
  min(aisle.required_sample << @restarts(aisle), aisle.shelves)
}

// Most figures are so close that the store's error is near its tolerance. A few are zero.
fn Tour.some_units(edit self) -> Units {
  if @rng.below(20) == 0 { 0 } else { 98 + @rng.below(5) }
}

fn Tour.count_shelf(edit self, shelf: Text) {
  (counter, units, seconds) = (@rng.below(counters.size), @some_units(), 1 + @rng.below(90))
  expect count(@clients[counter], @path, shelf, units, seconds).status() == 201
  aisle = Aisle.from_name(shelf[..shelf.size - 1]) else panic("a label is an aisle and a digit")
  @work.push(Work {
    aisle,
    shelf,
    counter,
    seconds,
    first_units: units,
    count: Count { units },
    stands: true,
  })
}

// It's usually one of the latest counts, sent by its own counter, so that many are in time.
fn Tour.amend_a_count(edit self) {
  earlier = @work[@work.size - 1 - @rng.below(min(@work.size, 3))]
  (shelf, aisle, units) = (copy earlier.shelf, earlier.aisle, @some_units())
  counter = if @rng.chance(0.8) { earlier.counter } else { @rng.below(counters.size) }
  reply = amend_count(@clients[counter], @path, shelf, units)

  is_drawn = @work.count(work => work.stands and work.aisle == aisle) == aisle.shelves
  edit current = @work.first_where(work => work.stands and work.shelf == shelf) else {
    expect is_refused(reply, "not_counted")
    return
  }

  if current.counter != counter {
    expect is_refused(reply, "not_your_count")
  } else if is_drawn or not current.count.recounts.is_empty() {
    expect is_refused(reply, "too_late")
  } else {
    expect reply.status() == 204
    current.count.units = units
  }
}

fn Tour.recount_shelf(edit self, shelf: Text, kind: Kind) {
  (auditor, units) = (@rng.below(@auditors.size), @some_units())
  expect scene.recount(@auditors[auditor], @path, shelf, kind.name, units).status() == 201
  work = @work.find_where(each => each.stands and each.shelf == shelf) else panic("it's counted")
  audit = Audit { work, auditor, kind, first_units: units }
  if @audits.last_where(each => each.work == work) == some(audit) { return }  // It's a repeat.
  @audits.push(audit)
  @work[work].count.recounts.push(Recount { kind, units })
}

// As with counts, it's usually one of the latest, sent by its own auditor.
fn Tour.amend_a_recount(edit self) {
  if @audits.is_empty() { return }
  earlier = @audits[@audits.size - 1 - @rng.below(min(@audits.size, 3))]
  (shelf, units) = (copy @work[earlier.work].shelf, @some_units())
  auditor = if @rng.chance(0.8) { earlier.auditor } else { @rng.below(@auditors.size) }
  reply = amend_recount(@auditors[auditor], @path, shelf, units)

  found = @audits.find_where(each => {
    each.kind == :random
      and each.auditor == auditor
      and @work[each.work].stands
      and @work[each.work].shelf == shelf
  })

  at = found else {
    expect is_refused(reply, "not_your_recount")
    return
  }

  work = @audits[at].work
  if @audits[at + 1..].any(later => later.work == work or later.auditor == auditor) {
    expect is_refused(reply, "too_late")
  } else {
    expect reply.status() == 204
    for edit recount in @work[work].count.recounts {
      if recount.kind == :random { recount.units = units }
    }
  }
}

fn Tour.suspect_a_shelf(edit self) {
  counted = @work.filter(work => work.stands).map(work => work.shelf)
  if @rng.choice(counted) is some(shelf) { @recount_shelf(shelf, :suspicion) }
}

fn Tour.departments(self) -> List<Department> {
  Aisle.all.map(aisle => Department {
    shelves: aisle.shelves,
    required_sample: @required_sample(aisle),
    counts: @work.filter(work => work.stands and work.aisle == aisle).map(work => work.count),
  })
}

fn Tour.compare_summary(self) {
  summary = @crew.client.get("{@path}/summary")
  decided = verdict.judge(@departments(), 2, with_margin: false)
  expect summary.json_at("obstacles") == json.encode(decided.obstacles)
  expect summary.json_at("estimate") == json.encode(decided.estimate)
  for i, each in @departments() {
    expect summary.int_at("departments.{i}.required_sample") == each.required_sample
    expect summary.int_at("departments.{i}.restarts") == @restarts(Aisle.all[i])
    expect summary.json_at("departments.{i}.estimate") == json.encode(each.estimate())
    expect summary.int_at("departments.{i}.counted_units")
      == each.counts.sum(count => Int(count.units))
    expect summary.int_at("departments.{i}.corrected_units")
      == each.counts.sum(count => Int(count.total()))
    expect summary.int_at("departments.{i}.found_error_units") == tally.found_error(each.counts)
  }

  expect summary.int_at("restarts") == @restarted.size and summary.int_at("widenings") == 0
  expect summary.int_at("found_error_units")
    == tally.found_error(@work.filter(work => work.stands).map(work => work.count))
}

data Figures is json.Json {
  name: Text,
  shelves: Int,
  sampled_shelves: Int,
  units_per_hour: Int,
  error_percent: Percent?,
}

fn figures_of(name: Text, work: [Work]) -> Figures {
  sample = tally.sample_of(work.map(each => each.count))
  hundredths = (10_000 * sample.error).ceil_div(max(sample.units, 1))
  Figures {
    name,
    shelves: work.size,
    sampled_shelves: sample.size,
    units_per_hour: 3600 * work.sum(each => Int(min(each.count.units, each.count.total())))
      / work.sum(each => each.seconds),
    error_percent: if sample.size == 0 { none } else { Percent.units(hundredths) },
  }
}

fn Tour.compare_standings(self, goods: Str) {
  var expected = List<Figures>()
  for counter, name in counters {
    theirs = @work.filter(work => work.counter == counter and work.aisle.goods == goods)
    if not theirs.is_empty() { expected.push(figures_of(name, theirs)) }
  }

  shown = json.decode<List<Figures>>(@crew.sue.get("/standings/{goods}").json_at("items"))

  // Whatever the recounts have found, nobody is shown as faster than their own figures make them.
  for figures in shown {
    own = @work.filter(work => counters[work.counter] == figures.name and work.aisle.goods == goods)
    expect figures.units_per_hour * own.sum(work => work.seconds)
      <= 3600 * own.sum(work => Int(work.count.units))
  }

  expect shown.sorted_by(figures => figures.name) == expected
}

data ListedRecount is json.Json { kind: Kind, units: Units, first_units: Units }

data Listed is json.Json {
  shelf: Text,
  seconds: Int,
  counted_units: Units,
  first_units: Units,
  recounts: List<ListedRecount>,
}

fn Tour.compare_counts(self) {
  var expected = List<Listed>()
  for at, work in @work {
    if not work.stands { continue }
    audits = @audits.filter(audit => audit.work == at)
    expected.push(Listed {
      shelf: work.shelf,
      seconds: work.seconds,
      counted_units: work.count.units,
      first_units: work.first_units,
      recounts: List.filled_by(audits.size, i => ListedRecount {
        kind: audits[i].kind,
        units: work.count.recounts[i].units,
        first_units: audits[i].first_units,
      }),
    })
  }

  expect json.decode<List<Listed>>(@crew.sue.get("{@path}/counts").json_at("items")) == expected
}

fn Tour.compare(self) {
  @compare_summary()
  @compare_counts()
  for goods in ["grocery", "toys"] { @compare_standings(goods) }
}

// Counts and samples what's left, with recounts on suspicion and amendments in between.
fn Tour.finish_store(edit self) {
  for status in ["to_count", "to_recount"] {
    var shelves = @crew.labels(@path, status)
    @rng.shuffle(edit shelves)
    for i, shelf in shelves {
      if status == "to_count" { @count_shelf(shelf) } else { @recount_shelf(shelf, :random) }
      if @rng.chance(0.6) { @suspect_a_shelf() }
      if @rng.chance(0.6) { @amend_a_count() }
      if @rng.chance(0.8) { @amend_a_recount() }
      if i == shelves.size / 2 { @compare() }
    }
  }

  for each in @departments() {
    expect tally.sample_of(each.counts).size == each.required_sample
  }
}

fn Tour.accept_or_restart(edit self) {
  obstacle = verdict.judge(@departments(), 2, with_margin: false).obstacles.first() else {
    expect @crew.accept(@path).status() == 204
    return @next_store()
  }

  layout = @crew.sue.get(@path)
  expect obstacle is :over_tolerance | :found_too_much
  expect is_refused(@crew.accept(@path), obstacle.name)
  expect breaks_rule(
    if obstacle == :over_tolerance {
      "accepted_within_tolerance"
    } else {
      "accepted_within_found_errors"
    },
    "update stocktake set accepted_at = now() where id = {layout.int_at("id")}",
  )
  for i, each in @departments() {
    reply = @crew.restart(@path, layout.int_at("departments.{i}.id"))
    expect reply.status() == if each.needs_recount(2) { 204 } else { 409 }
    if not each.needs_recount(2) { continue }
    @restarted.push(Aisle.all[i])
    for edit work in @work {
      if work.aisle == Aisle.all[i] { work.stands = false }
    }
  }
}

test "summaries and standings agree with the proved tally" (seed: u32) {
  set_time_limit(2m)
  with_server(() => {
    crew = hire_crew()
    clients = [crew.ann] + counters[1..].map(name => hire(name, "counter"))
    auditors = [crew.al, hire("bea", "auditor")]
    var tour = Tour { crew, clients, auditors, rng: random.new(seed), path: "", work: [] }
    tour.next_store()
    for _ in 0..4 {
      tour.finish_store()
      tour.compare()
      tour.accept_or_restart()
    }
  })
}
