import ./tally { Count, Recount, Shelves, Units }

// Random recounts found these figures, on shelves that were each counted as `counted`.
fn stratum_of(shelves: Shelves, found: [Units], counted: Units = 100) -> Stratum {
  sample = tally.sample_of(found.map(units => Count {
    units: counted,
    recounts: [Recount { kind: :random, units }],
  }))

  Stratum {
    shelves,
    sampled: sample.size,
    units: sample.units,
    error: sample.error,
    squared_error: sample.squared_error,
  }
}

test "a flawless sample has a margin for the shelves that it missed" {
  expect margin([stratum_of(8, [100; 2])]) == Margin { units: 300, upper_percent: 37.5 }
  expect margin([stratum_of(8, [100; 4])]) == Margin { units: 100, upper_percent: 12.5 }
  expect margin([stratum_of(8, [100; 8])]) == Margin { units: 0, upper_percent: 0 }
}

test "the spreads add up, and only the largest gap counts" {
  strata = [stratum_of(10, [100, 80, 110]), stratum_of(5, [102, 98]), stratum_of(1, [100])]
  expect margin(strata) == Margin { units: 246, upper_percent: 22.73 }
  expect margin(strata.reversed()) == margin(strata)
}

// The estimate is 1.5 units of 298.5. Without rounding that first, this would be 17.26%.
test "the upper figure starts from the estimate's whole units" {
  expect margin([stratum_of(3, [100, 99])]) == Margin { units: 50, upper_percent: 17.43 }
}

test "a margin on shelves that turn out to be empty is a share of one unit" {
  expect margin([stratum_of(8, [0, 0], counted: 0)]) == Margin { units: 0, upper_percent: 0 }
  expect margin([stratum_of(8, [0, 0], counted: 1)]) == Margin { units: 0, upper_percent: 800 }
}

// Their spreads, or the n × Q within them, are too large for an Int.
test "the largest margins fit" {
  expect margin([stratum_of(20_000, [0, 1_000_000], counted: 0)])
    == Margin { units: 20_614_436_695, upper_percent: 306.15 }
  expect margin([stratum_of(20_000, List.filled(19_999, 1_000_000), counted: 0)])
    == Margin { units: 51, upper_percent: 100.01 }
}

type Unsampled = Int where 0 <= it <= 9
type Found = Int where 90 <= it <= 110

// A sample has two to four recounts, so every divisor goes into 144, and this needs no fractions.
// It takes a spread from the differences between the errors, which come to n × Q − E².
test "it matches a plain count up to the margin" (drawn: [(Unsampled, Found, Found, [Found])]) {
  var strata = List<Stratum>(), spreads = 0, largest_gap = 0
  for (unsampled, first, second, others) in drawn {
    found: List<Units> = [first, second] + others.first_items(2).map(units => Units(units))
    (n, errors) = (found.size, found.map(units => (100 - units).abs()))
    strata.push(stratum_of(n + unsampled, found))
    differences = errors.sum(a => errors.sum(b => (a - b).pow(2))) / 2
    spreads += 144 / (n * n * (n - 1)) * (n + unsampled) * unsampled * differences
    largest_gap = max(largest_gap, 144 / (n * n) * unsampled * found.sum(units => Int(units)))
  }

  var units = 0
  while (144 * units).pow(2) < 4 * 144 * spreads + largest_gap.pow(2) { units += 1 }
  expect margin(strata).units == units
}
