// Decides whether a store's count can be accepted, and which departments to count again.
import json { Json }
import ./estimate { Estimate, Percent, Stratum, is_exact_alone, is_rounded_up, stays_within }
import ./margin { Margin }
import ./tally { Count, Shelves, found_error, sample_of }

// The largest error that a client accepts.
pub type Tolerance = Percent where 0 <= it < 100

// `counts` has one for each shelf that has been counted since the last restart.
pub data Department {
  shelves: Shelves,
  required_sample: Shelves,
  counts: List<Count>,
  restarts: Int = 0,
} where counts.size <= shelves

pub fn Department.is_counted(self) -> Bool { @counts.size == @shelves }

pub fn Department.is_sampled(self) -> Bool { sample_of(@counts).size >= @required_sample }

pub fn Department.corrected_units(self) -> Int { @counts.sum(count => Int(count.total())) }

// What a widening or a restart makes its required sample.
pub fn Department.doubled_sample(self) -> Shelves { min(2 * @required_sample, @shelves) }

fn Department.stratum(self) -> Stratum? {
  claim (result is none) == (sample_of(@counts).size == 0)
  claim if result is some(stratum) {
    stratum.shelves == @shelves
      and stratum.sampled == sample_of(@counts).size
      and stratum.units == sample_of(@counts).units
      and stratum.error == sample_of(@counts).error
      and stratum.squared_error == sample_of(@counts).squared_error
  }

  sample = sample_of(@counts)
  if sample.size == 0 { return none }
  Stratum {
    shelves: @shelves,
    sampled: sample.size,
    units: sample.units,
    error: sample.error,
    squared_error: sample.squared_error,
  }
}

// There is no estimate until a shelf has been sampled.
pub fn Department.estimate(self) -> Estimate? {
  spec sample = sample_of(@counts)
  claim (result is none) == (sampled_shelves(self) == 0)

  // Each recount stands for shelves / sample.size shelves.
  claim if result is some(found) {
    is_rounded_up(found.error_units, sample.error * @shelves, sample.size)
      and is_rounded_up(
        found.error_percent.units,
        10_000 * sample.error * @shelves,
        max(sample.units * @shelves, sample.size),
      )
  }

  estimate.estimate([try @stratum()])
}

// A department is judged only once its whole sample is in. It then goes by that sample, and also by
// all that its recounts have found.
pub fn Department.needs_recount(self, tolerance: Tolerance) -> Bool {
  claim result
    == (sampled_shelves(self) >= @required_sample
      and (department_estimate_is_over(@counts, tolerance)
        or department_found_error_is_over(@counts, tolerance)))

  if not @is_sampled() { return false }
  found = @estimate() else panic("a department requires at least one sampled shelf")

  // Rounding the percentage up never moves it across the tolerance.
  proof is_exact_alone(@stratum() else never, tolerance.units)
  found.error_percent > tolerance
    or 10_000 * found_error(@counts) > tolerance.units * @corrected_units()
}

// Within one department, every recount has the same weight.
spec fn department_estimate_is_over(counts: [Count], tolerance: Tolerance) -> Bool {
  10_000 * sample_of(counts).error > tolerance.units * sample_of(counts).units
}

spec fn department_found_error_is_over(counts: [Count], tolerance: Tolerance) -> Bool {
  10_000 * found_error(counts) > tolerance.units * counts.sum(count => count.total())
}

pub type Obstacle = uncounted_shelves | short_sample | over_tolerance | found_too_much | unproven
pub Obstacle is Json

// There is no estimate until every department has a sampled shelf, and no margin until each has its
// whole sample.
pub data Verdict { estimate: Estimate?, margin: Margin?, obstacles: List<Obstacle> }

pub fn Verdict.can_accept(self) -> Bool { @obstacles.is_empty() }

// An error that's over the tolerance, whether estimated or found, can't be sampled away.
pub fn Verdict.can_widen(self) -> Bool { @obstacles == [:unproven] }

pub fn judge(departments: [Department], tolerance: Tolerance, with_margin: Bool) -> Verdict {
  claim result.can_accept()
    == (departments.all(department => is_complete(department))
      and result.estimate is some(found)
      and found.error_percent <= tolerance
      and not store_found_error_is_over(departments, tolerance)
      and (not with_margin
        or (result.margin is some(allowed) and allowed.upper_percent <= tolerance)))
  claim (result.estimate is none) == departments.any(department => sampled_shelves(department) == 0)
  claim if result.estimate is some(found) { found == estimate.estimate(strata_of(departments)) }
  claim (result.margin is not none)
    == (with_margin
      and departments.all(department => sampled_shelves(department) >= department.required_sample))
  claim if result.margin is some(allowed) { allowed == margin.margin(strata_of(departments)) }

  // It lists each obstacle that there is, once, in the order that a crew has to deal with them.
  claim result.obstacles.has(:uncounted_shelves)
    == departments.any(department => department.counts.size < department.shelves)
  claim result.obstacles.has(:short_sample)
    == departments.any(department => sampled_shelves(department) < department.required_sample)
  claim result.obstacles.has(:over_tolerance)
    == (result.estimate is some(found) and found.error_percent > tolerance)
  claim result.obstacles.has(:found_too_much)
    == (departments.all(department => is_complete(department))
      and not result.obstacles.has(:over_tolerance)
      and store_found_error_is_over(departments, tolerance))
  claim result.obstacles.has(:unproven)
    == (departments.all(department => is_complete(department))
      and not result.obstacles.has(:over_tolerance)
      and not store_found_error_is_over(departments, tolerance)
      and result.margin is some(allowed)
      and allowed.upper_percent > tolerance)
  claim every i in 1..result.obstacles.size {
    Int(result.obstacles[i - 1]) < Int(result.obstacles[i])
  }

  // Sampling more is no way out of an estimate that's over the tolerance.
  claim result.can_widen() == result.obstacles.has(:unproven)
  claim if result.can_widen() {
    with_margin and result.estimate is some(found) and found.error_percent <= tolerance
  }

  // An error within the tolerance never makes up for a missing sample.
  claim every department in departments {
    if sampled_shelves(department) < department.required_sample { not result.can_accept() }
  }

  // However well its sample agrees, a store never passes while it's known to be too far out.
  claim if store_found_error_is_over(departments, tolerance) { not result.can_accept() }

  strata = strata_of(departments)
  store = if strata.size == departments.size { some(estimate.estimate(strata)) } else { none }
  is_sampled = departments.all(each => each.is_sampled())
  allowance = if with_margin and is_sampled { some(margin.margin(strata)) } else { none }

  prove (is_sampled and departments.all(each => each.is_counted()))
    == departments.all(department => is_complete(department))
  prove if is_sampled { store is not none }

  var obstacles = List<Obstacle>()
  if not departments.all(each => each.is_counted()) { obstacles.push(:uncounted_shelves) }
  if not is_sampled { obstacles.push(:short_sample) }
  if store is some(found) and found.error_percent > tolerance { obstacles.push(:over_tolerance) }
  if obstacles.is_empty() and store_has_found_too_much(departments, tolerance) {
    obstacles.push(:found_too_much)
  }

  if obstacles.is_empty() and allowance is some(allowed) and allowed.upper_percent > tolerance {
    obstacles.push(:unproven)
  }

  Verdict { estimate: store, margin: allowance, obstacles }
}

fn store_has_found_too_much(departments: [Department], tolerance: Tolerance) -> Bool {
  claim result == store_found_error_is_over(departments, tolerance)

  found = departments.sum(department => found_error(department.counts))
  10_000 * found > tolerance.units * departments.sum(department => department.corrected_units())
}

fn strata_of(departments: [Department]) -> List<Stratum> {
  claim if result.size == departments.size {
    every i in 0..departments.size { departments[i].stratum() == some(result[i]) }
  }

  departments.filter_map(department => department.stratum())
}

pub spec fn sampled_shelves(department: Department) -> Int {
  department.counts.count(count => count.recounts.any(recount => recount.kind == :random))
}

spec fn is_complete(department: Department) -> Bool {
  department.counts.size == department.shelves
    and sampled_shelves(department) >= department.required_sample
}

// The units that recounts of either kind have corrected are over the tolerance's share of the
// store.
spec fn store_found_error_is_over(departments: [Department], tolerance: Tolerance) -> Bool {
  10_000 * departments.sum(department => found_error(department.counts))
    > tolerance.units * departments.sum(department => department.counts.sum(count => count.total()))
}

// A store's estimate is no worse than its worst department's, so there's one to count again.
pub proof fn an_estimated_error_leads_to_a_department(
  departments: [Department],
  tolerance: Tolerance,
  with_margin: Bool,
) {
  require every department in departments { is_complete(department) }

  claim if judge(departments, tolerance, with_margin) returns verdict {
    if verdict.obstacles.has(:over_tolerance) {
      any department in departments { department_estimate_is_over(department.counts, tolerance) }
    }
  }

  stays_within(strata_of(departments), tolerance.units)
}

// The same goes for the errors that have been found.
pub proof fn a_found_error_leads_to_a_department(departments: [Department], tolerance: Tolerance) {
  claim if store_found_error_is_over(departments, tolerance) {
    any department in departments { department_found_error_is_over(department.counts, tolerance) }
  }

  if not departments.is_empty() {
    a_found_error_leads_to_a_department(departments[..departments.size - 1], tolerance)
  }
}

// With a margin too, a crew always has a way forward.
pub proof fn a_crew_is_never_stuck(
  departments: [Department],
  tolerance: Tolerance,
  with_margin: Bool,
) {
  require every department in departments { is_complete(department) }

  claim if judge(departments, tolerance, with_margin) returns verdict {
    verdict.can_accept()
      or (verdict.can_widen() and any department in departments {
        department.required_sample < department.doubled_sample() <= department.shelves
      })
      or any department in departments {
        department_estimate_is_over(department.counts, tolerance)
          or department_found_error_is_over(department.counts, tolerance)
      }
  }

  stays_within(strata_of(departments), tolerance.units)
  a_found_error_leads_to_a_department(departments, tolerance)
}

// Whatever is found on suspicion, a store has the same estimate and margin. It has the same
// obstacles too, except that `found_too_much` may stand in for `unproven`, or for none.
pub proof fn suspicion_only_decides_found_too_much(
  a: [Department],
  b: [Department],
  tolerance: Tolerance,
  with_margin: Bool,
) {
  require a.size == b.size
  require every i in 0..a.size { differ_only_on_suspicion(a[i], b[i]) }

  claim if judge(a, tolerance, with_margin) returns first {
    if judge(b, tolerance, with_margin) returns second {
      first.estimate == second.estimate
        and first.margin == second.margin
        and (first.obstacles == second.obstacles
          or is_only_held_by_found_errors(first, second)
          or is_only_held_by_found_errors(second, first))
    }
  }

  prove every i in 0..a.size { sample_of(a[i].counts) == sample_of(b[i].counts) } by {
    tally.suspicion_never_enters_the_sample(a[i].counts, b[i].counts)
  }

  prove every i in 0..a.size { a[i].stratum() == b[i].stratum() }
  prove strata_of(a) == strata_of(b)
  prove a.all(each => each.is_counted()) == b.all(each => each.is_counted())
  prove a.all(each => each.is_sampled()) == b.all(each => each.is_sampled())
}

spec fn is_only_held_by_found_errors(held: Verdict, other: Verdict) -> Bool {
  held.obstacles == [:found_too_much] and (other.can_accept() or other.can_widen())
}

spec fn differ_only_on_suspicion(a: Department, b: Department) -> Bool {
  a.shelves == b.shelves
    and a.required_sample == b.required_sample
    and a.counts.size == b.counts.size
    and every i in 0..a.counts.size { tally.differ_only_on_suspicion(a.counts[i], b.counts[i]) }
}
