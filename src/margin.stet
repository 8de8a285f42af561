// An allowance for the luck of the draw, to go on top of a store's estimate. As there, the
// arithmetic is exact, and only the answer is rounded.
import big { Integer }
import json { Json }
import ./estimate { Percent, Stratum }

// `upper_percent` is the estimate's `error_units` plus `units`, as a share of the store's units.
pub data Margin is Json { units: Int, upper_percent: Percent }

// One recount says nothing of how much a department's shelves differ.
pub fn has_spread(shelves: Int, sampled: Int) -> Bool { sampled >= 2 or sampled == shelves }

pub fn margin(strata: [Stratum]) -> Margin {
  require every stratum in strata { has_spread(stratum.shelves, stratum.sampled) }

  claim result.units >= 0 and is_enough(result.units, strata)
  claim every fewer in 0..result.units { not is_enough(fewer, strata) }
  claim if estimate.estimate(strata) returns found {
    estimate.is_percent_of(result.upper_percent, found.error_units + result.units, strata)
  }

  // A margin never makes a store look better, and no luck is left once every shelf is sampled.
  claim result.upper_percent >= estimate.estimate(strata).error_percent
  claim if strata.all(stratum => stratum.sampled == stratum.shelves) {
    result.units == 0 and result.upper_percent == estimate.estimate(strata).error_percent
  }

  var spreads = fraction(0, 1)
  for at, stratum in strata {
    invariant spreads.value() == sum_of_spreads(strata[..at]) and spreads.bottom.value() > 0

    spreads = spreads.plus(spread(stratum))
  }

  // The department with the largest gap needs the most units.
  var units = 0
  for at, stratum in strata {
    invariant every tried: Int {
      if tried >= 0 {
        covers(tried, spreads.value(), strata[..at]) == (tried >= units)
      }
    }

    units = max(units, units_needed(spreads, stratum))
  }

  upper_percent = estimate.percent_of(estimate.estimate(strata).error_units + units, strata)
  proof estimate.compare_with_percent(strata, units, upper_percent)

  Margin { units, upper_percent }
}

fn units_needed(spreads: Fraction, stratum: Stratum) -> Int {
  claim result >= 0
  claim if spreads.bottom.value() > 0 {
    every tried: Int {
      if tried >= 0 {
        square_reaches(tried, target(spreads.value(), exact_gap(stratum))) == (tried >= result)
      }
    }
  }

  goal = spreads.times(4).plus(gap(stratum).squared())
  prove goal.value() == target(spreads.value(), exact_gap(stratum))
  goal.root_rounded_up()
}

// How far the department's estimated error would vary from one draw to another, as a variance.
fn spread(stratum: Stratum) -> Fraction {
  require has_spread(stratum.shelves, stratum.sampled)

  claim result.value() == exact_spread(stratum)

  (shelves, sampled) = (Int(stratum.shelves), Int(stratum.sampled))
  if sampled == shelves { return fraction(0, 1) }
  squares = Integer.from_int(stratum.squared_error).mul_int(sampled)
  scatter = squares.sub(Integer.from_int(stratum.error).mul_int(stratum.error))
  Fraction {
    top: scatter.mul_int(shelves * (shelves - sampled)),
    bottom: Integer.from_int(sampled * sampled * (sampled - 1)),
  }
}

// The allowance for a bad shelf that the sample missed.
fn gap(stratum: Stratum) -> Fraction {
  claim result.value() == exact_gap(stratum)

  (shelves, sampled) = (Int(stratum.shelves), Int(stratum.sampled))
  fraction((shelves - sampled) * stratum.units, sampled * sampled)
}

// ## Fractions

data Fraction { top: Integer, bottom: Integer }

fn fraction(top: Int, bottom: Int) -> Fraction {
  Fraction { top: Integer.from_int(top), bottom: Integer.from_int(bottom) }
}

fn Fraction.plus(self, other: Fraction) -> Fraction {
  Fraction {
    top: @top.mul(other.bottom).add(other.top.mul(@bottom)),
    bottom: @bottom.mul(other.bottom),
  }
}

fn Fraction.times(self, factor: Int) -> Fraction {
  Fraction { top: @top.mul_int(factor), bottom: @bottom }
}

fn Fraction.squared(self) -> Fraction {
  Fraction { top: @top.mul(@top), bottom: @bottom.mul(@bottom) }
}

fn Fraction.is_within_square_of(self, root: Int) -> Bool {
  @top.compare(@bottom.mul_int(root).mul_int(root)) <= 0
}

// This is a search, since the library's square root isn't proved.
fn Fraction.root_rounded_up(self) -> Int {
  claim result >= 0
  claim if @bottom.value() > 0 {
    every tried: Int {
      if tried >= 0 { square_reaches(tried, @value()) == (tried >= result) }
    }
  }

  var too_few = -1, enough = 0
  while not @is_within_square_of(enough) {
    invariant -1 <= too_few < enough and (too_few < 0 or not square_reaches(too_few, @value()))

    too_few = enough
    enough = 2 * enough + 1
  }

  while enough - too_few > 1 {
    invariant -1 <= too_few < enough and (too_few < 0 or not square_reaches(too_few, @value()))
    invariant square_reaches(enough, @value())

    middle = too_few + (enough - too_few) / 2
    if @is_within_square_of(middle) { enough = middle } else { too_few = middle }
  }

  enough
}

// ## The rule, for the claims

spec data Ratio { top: Int, bottom: Int }

spec fn Fraction.value(self) -> Ratio { Ratio { top: @top.value(), bottom: @bottom.value() } }

spec fn sum(a: Ratio, b: Ratio) -> Ratio {
  Ratio { top: a.top * b.bottom + b.top * a.bottom, bottom: a.bottom * b.bottom }
}

spec fn square_reaches(root: Int, target: Ratio) -> Bool {
  root * root * target.bottom >= target.top
}

// N × (N − n) × (n × Q − E²) / (n² × (n − 1))
spec fn exact_spread(stratum: Stratum) -> Ratio {
  (all, n, e, q) = (stratum.shelves, stratum.sampled, stratum.error, stratum.squared_error)
  if n == all { return Ratio { top: 0, bottom: 1 } }
  Ratio { top: all * (all - n) * (n * q - e * e), bottom: n * n * (n - 1) }
}

// (N − n) × U / n²
spec fn exact_gap(stratum: Stratum) -> Ratio {
  (all, n) = (stratum.shelves, stratum.sampled)
  Ratio { top: (all - n) * stratum.units, bottom: n * n }
}

spec fn sum_of_spreads(strata: [Stratum]) -> Ratio {
  claim if strata.all(stratum => stratum.sampled == stratum.shelves) { result.top == 0 }

  last = strata.last() else return Ratio { top: 0, bottom: 1 }
  sum(sum_of_spreads(strata[..strata.size - 1]), exact_spread(last))
}

// 4 × the sum of the spreads, plus the square of one gap.
spec fn target(spreads: Ratio, one_gap: Ratio) -> Ratio {
  sum(
    Ratio { top: 4 * spreads.top, bottom: spreads.bottom },
    Ratio { top: one_gap.top * one_gap.top, bottom: one_gap.bottom * one_gap.bottom },
  )
}

// What's enough with every gap is enough with the largest.
spec fn covers(units: Int, spreads: Ratio, strata: [Stratum]) -> Bool {
  every stratum in strata { square_reaches(units, target(spreads, exact_gap(stratum))) }
}

spec fn is_enough(units: Int, strata: [Stratum]) -> Bool {
  covers(units, sum_of_spreads(strata), strata)
}
