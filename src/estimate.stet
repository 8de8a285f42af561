// Estimates the error of a whole count from a random sample of each department. The arithmetic is
// exact, and only the answer is rounded.
import big { Integer }
import json { Json }
import ./tally { Shelves, SquaredUnits, TotalUnits }

pub type Percent = Decimal(2)

// A department of `shelves` shelves. Recounts of `sampled` of them found `units` units, and that
// the counters were out by `error`. Each of those recounts stands for shelves / sampled shelves.
pub data Stratum {
  shelves: Shelves,
  sampled: Shelves,
  units: TotalUnits,
  error: TotalUnits,
  squared_error: SquaredUnits,
} where sampled <= shelves

// The units that were miscounted on all of the shelves, and those as a share of the units that are
// there. Both are rounded up, so an error never looks smaller than it is.
pub data Estimate is Json { error_units: Int, error_percent: Percent }

pub fn estimate(strata: [Stratum]) -> Estimate {
  claim is_rounded_up(result.error_units, weighted_error(strata), scale_of(strata))
  claim is_rounded_up(
    result.error_percent.units,
    10_000 * weighted_error(strata),
    max(weighted_units(strata), scale_of(strata)),
  )

  sums = weigh(strata)
  Estimate {
    error_units: divide_up(sums.error, sums.scale),
    error_percent: sums.percent(sums.error),
  }
}

// Some units, as a share of the same weighted units as the estimate's `error_percent`.
pub fn percent_of(units: Int, strata: [Stratum]) -> Percent {
  claim is_percent_of(result, units, strata)

  sums = weigh(strata)
  sums.percent(sums.scale.mul_int(units))
}

pub spec fn is_percent_of(percent: Percent, units: Int, strata: [Stratum]) -> Bool {
  is_rounded_up(
    percent.units,
    10_000 * units * scale_of(strata),
    max(weighted_units(strata), scale_of(strata)),
  )
}

// The two weighted sums are fractions, which are both kept over `scale`.
data Sums { error: Integer, units: Integer, scale: Integer }

fn weigh(strata: [Stratum]) -> Sums {
  claim result.error.value() == weighted_error(strata)
  claim result.units.value() == weighted_units(strata)
  claim result.scale.value() == scale_of(strata)

  var error = Integer.from_int(0), units = Integer.from_int(0), scale = Integer.from_int(1)
  for at, stratum in strata {
    // Each variable is exact for the departments so far.
    invariant error.value() == weighted_error(strata[..at])
    invariant units.value() == weighted_units(strata[..at])
    invariant scale.value() == scale_of(strata[..at])

    error = error.mul_int(stratum.sampled).add(scale.mul_int(stratum.shelves * stratum.error))
    units = units.mul_int(stratum.sampled).add(scale.mul_int(stratum.shelves * stratum.units))
    scale = scale.mul_int(stratum.sampled)
  }

  Sums { error, units, scale }
}

// `part` is over the scale too. If the recounts found nothing on the shelves, it's taken as a share
// of one unit.
fn Sums.percent(self, part: Integer) -> Percent {
  whole = if @units.compare(@scale) < 0 { @scale } else { @units }
  Percent.units(divide_up(part.mul_int(10_000), whole))
}

fn divide_up(part: Integer, whole: Integer) -> Int {
  claim if whole.value() > 0 { is_rounded_up(result, part.value(), whole.value()) }

  quotient = part.div_rounded(whole, :ceiling) else panic("a divisor is at least 1")
  quotient.to_int() else panic("the limits on shelves and units keep an estimate within an Int")
}

pub spec fn is_rounded_up(quotient: Int, part: Int, whole: Int) -> Bool {
  (quotient - 1) * whole < part <= quotient * whole
}

// The product of the samples' sizes, which is a common denominator of the weights.
spec fn scale_of(strata: [Stratum]) -> Int {
  claim result >= 1

  last = strata.last() else return 1
  scale_of(strata[..strata.size - 1]) * last.sampled
}

// The sum of error * shelves / sampled, times the scale.
spec fn weighted_error(strata: [Stratum]) -> Int {
  claim result >= 0

  last = strata.last() else return 0
  rest = strata[..strata.size - 1]
  weighted_error(rest) * last.sampled + last.error * last.shelves * scale_of(rest)
}

// The sum of units * shelves / sampled, times the scale.
spec fn weighted_units(strata: [Stratum]) -> Int {
  claim result >= 0

  last = strata.last() else return 0
  rest = strata[..strata.size - 1]
  weighted_units(rest) * last.sampled + last.units * last.shelves * scale_of(rest)
}

// One department's mistakes never make up for another's: the estimate has all that were found.
pub proof fn no_error_is_lost(strata: [Stratum]) {
  claim if estimate(strata) returns found {
    found.error_units >= strata.sum(stratum => stratum.error)
      and (found.error_percent == 0) == strata.all(stratum => stratum.error == 0)
  }

  weights_are_at_least_one(strata)
}

proof fn weights_are_at_least_one(strata: [Stratum]) {
  claim weighted_error(strata) >= strata.sum(stratum => stratum.error) * scale_of(strata)
  claim (weighted_error(strata) == 0) == strata.all(stratum => stratum.error == 0)

  if not strata.is_empty() { weights_are_at_least_one(strata[..strata.size - 1]) }
}

// A store is no worse than its worst department. `most` is in hundredths of a percent.
pub proof fn stays_within(strata: [Stratum], most: Int) {
  require most >= 0

  claim if every stratum in strata { 10_000 * stratum.error <= most * stratum.units } {
    if estimate(strata) returns found { found.error_percent.units <= most }
  }

  sums_stay_within(strata, most)
}

proof fn sums_stay_within(strata: [Stratum], most: Int) {
  claim if every stratum in strata { 10_000 * stratum.error <= most * stratum.units } {
    10_000 * weighted_error(strata) <= most * weighted_units(strata)
  }

  if not strata.is_empty() { sums_stay_within(strata[..strata.size - 1], most) }
}

// For a department by itself the weights cancel out, and rounding never moves it across a limit.
pub proof fn is_exact_alone(stratum: Stratum, most: Int) {
  require 0 <= most < 10_000

  claim if estimate([stratum]) returns found {
    (found.error_percent.units > most) == (10_000 * stratum.error > most * stratum.units)
  }

  prove weighted_units([stratum]) == stratum.units * stratum.shelves
}

// Adding units to the estimate never gives a smaller share. Nor does adding none give a larger one,
// if every shelf was sampled, since `error_units` then wasn't rounded.
pub proof fn compare_with_percent(strata: [Stratum], added: Int, percent: Percent) {
  require added >= 0

  claim if estimate(strata) returns found {
    if is_percent_of(percent, found.error_units + added, strata) {
      percent >= found.error_percent
        and if added == 0 and strata.all(stratum => stratum.sampled == stratum.shelves) {
          percent == found.error_percent
        }
    }
  }

  whole_samples_weigh_one(strata)
}

proof fn whole_samples_weigh_one(strata: [Stratum]) {
  claim if strata.all(stratum => stratum.sampled == stratum.shelves) {
    weighted_error(strata) == strata.sum(stratum => stratum.error) * scale_of(strata)
  }

  if not strata.is_empty() { whole_samples_weigh_one(strata[..strata.size - 1]) }
}
