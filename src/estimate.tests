// All of its error is on one shelf.
fn stratum(shelves: Shelves, sampled: Shelves, units: TotalUnits, error: TotalUnits) -> Stratum {
  Stratum { shelves, sampled, units, error, squared_error: error * error }
}

test "a large department outweighs a small one with as many recounts" {
  large = stratum(shelves: 100, sampled: 2, units: 200, error: 0)
  small = stratum(shelves: 4, sampled: 2, units: 200, error: 20)

  // 40 of 10,400 units. With no weights it would be 5%.
  expect estimate([large, small]) == Estimate { error_units: 40, error_percent: 0.39 }
}

test "weights in thirds and sevenths don't push an exact 1% any higher" {
  thirds = stratum(shelves: 10, sampled: 3, units: 100, error: 1)
  sevenths = stratum(shelves: 10, sampled: 7, units: 200, error: 2)
  expect estimate([thirds, sevenths]) == Estimate { error_units: 7, error_percent: 1 }
}

test "shelves that turn out to be empty" {
  expect estimate([stratum(shelves: 2, sampled: 1, units: 0, error: 0)]).error_percent == 0
  expect estimate([stratum(shelves: 2, sampled: 1, units: 0, error: 3)]).error_percent == 600
}

test "the largest error fits" {
  worst = stratum(shelves: 20_000, sampled: 1, units: 0, error: 1_000_000)
  expect estimate([worst]).error_percent == 2_000_000_000_000
}

type SampleSize = Int where 1 <= it <= 7

// Every sample's size divides 420, so this model needs no fractions.
test "it matches a plain weighted sum" (drawn: [(SampleSize, u8, u8, u8)]) {
  var strata = List<Stratum>(), all_error = 0, all_units = 0
  for (sampled, others, units, error) in drawn {
    shelves = sampled + others
    strata.push(stratum(shelves, sampled, units, error))
    all_error += 420 / sampled * shelves * error
    all_units += 420 / sampled * shelves * units
  }

  expect estimate(strata).error_units == all_error.ceil_div(420)
  expect estimate(strata).error_percent.units == (all_error * 10_000).ceil_div(max(all_units, 420))
}
