// A department's counts and recounts, and what they add up to.
import json { Json }
import sql { Row }

pub const max_units = 1_000_000  // on one shelf
pub const max_shelves = 20_000   // in one store

pub type Units = Int where 0 <= it <= max_units
pub type Shelves = Int where 1 <= it <= max_shelves
pub type TotalUnits = Int where 0 <= it <= max_units * max_shelves
pub type SquaredUnits = Int where 0 <= it <= max_units * max_units * max_shelves

pub type Kind = random | suspicion
pub Kind is Json
pub Kind is Row

pub data Recount { kind: Kind, units: Units }

// What a counter submitted for one shelf, with its recounts, oldest first.
pub data Count { units: Units, recounts: List<Recount> = [] }

// The shelf's total is whatever was found last.
pub fn Count.total(self) -> Units {
  claim result == if @recounts.is_empty() { @units } else { @recounts[@recounts.size - 1].units }

  @recounts.last()?.units else @units
}

// What the shelf's random recount found, if it has had one.
pub fn Count.sampled_units(self) -> Units? {
  claim (result is none) == @recounts.all(recount => recount.kind == :suspicion)
  claim if result is some(units) { @recounts.has(Recount { kind: :random, units }) }

  @recounts.first_where(recount => recount.kind == :random)?.units
}

// How far the counters' figures are from the corrected totals, after recounts of either kind.
pub fn found_error(counts: [Count]) -> Int {
  claim result
    == counts.sum(count => max(count.units - count.total(), 0))
      + counts.sum(count => max(count.total() - count.units, 0))

  // No shelf's correction is hidden by another's, and nothing is found without a recount.
  claim every count in counts { (count.units - count.total()).abs() <= result }
  claim if counts.all(count => count.recounts.is_empty()) { result == 0 }

  counts.sum(count => (count.units - count.total()).abs())
}

// What a department's random recounts found. `error` is how many units the counters were out by,
// and `squared_error` adds up the square of that for each shelf.
pub data Sample { size: Size, units: TotalUnits, error: TotalUnits, squared_error: SquaredUnits }

// Each shelf is compared with what its counter submitted, and not with its corrected total, which
// would let a recount on suspicion hide the mistake.
pub fn sample_of(counts: [Count]) -> Sample {
  require counts.size <= max_shelves

  claim result.size == counts.count(count => count.sampled_units() is not none)
  claim result.units == counts.sum(count => count.sampled_units() else 0)
  claim result.error == counts.sum(overcount) + counts.sum(undercount)
  claim result.squared_error == counts.sum(squared_error_of)

  // No mistake is hidden by another.
  claim every count in counts { overcount(count) + undercount(count) <= result.error }

  var size = 0, units = 0, error = 0, squared_error = 0
  for count in counts {
    found = count.sampled_units() else continue
    size += 1
    units += found
    distance = (count.units - found).abs()
    error += distance
    squared_error += distance * distance
  }

  Sample { size, units, error, squared_error }
}

spec fn squared_error_of(count: Count) -> Int {
  if count.sampled_units() is some(found) {
    (count.units - found) * (count.units - found)
  } else {
    0
  }
}

spec fn overcount(count: Count) -> Int {
  if count.sampled_units() is some(found) and count.units > found { count.units - found } else { 0 }
}

spec fn undercount(count: Count) -> Int {
  if count.sampled_units() is some(found) and count.units < found { found - count.units } else { 0 }
}

// A store's recounts on suspicion can be anything at all, and its sample stays the same.
pub proof fn suspicion_never_enters_the_sample(a: [Count], b: [Count]) {
  require a.size == b.size <= max_shelves
  require every i in 0..a.size { differ_only_on_suspicion(a[i], b[i]) }

  claim sample_of(a) == sample_of(b)

  prove every i in 0..a.size { a[i].sampled_units() == b[i].sampled_units() }
  prove every i in 0..a.size { squared_error_of(a[i]) == squared_error_of(b[i]) }
  prove a.sum(overcount) == b.sum(overcount)
  prove a.sum(undercount) == b.sum(undercount)
}

pub spec fn differ_only_on_suspicion(a: Count, b: Count) -> Bool {
  a.units == b.units
    and a.recounts.filter(recount => recount.kind != :suspicion)
      == b.recounts.filter(recount => recount.kind != :suspicion)
}

// A count's other recounts can be left unread, so long as its random one and its latest are kept.
pub proof fn two_recounts_decide(whole: Count, kept: Count) {
  require whole.units == kept.units and whole.recounts.last() == kept.recounts.last()
  require whole.recounts.filter(recount => recount.kind == :random)
    == kept.recounts.filter(recount => recount.kind == :random)

  claim whole.total() == kept.total() and whole.sampled_units() == kept.sampled_units()
}
