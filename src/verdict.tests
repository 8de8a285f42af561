import ./tally { Recount }

fn unchecked() -> Count { Count { units: 100 } }

// A shelf that has 100 units on it.
fn recounted(kind: tally.Kind, counted: tally.Units) -> Count {
  Count { units: counted, recounts: [Recount { kind, units: 100 }] }
}

fn three_shelves(counts: [Count]) -> Department {
  Department { shelves: 3, required_sample: 2, counts: copy counts }
}

fn sampled_as(first: tally.Units, second: tally.Units) -> Department {
  three_shelves([recounted(:random, first), recounted(:random, second), unchecked()])
}

test "an error of exactly the tolerance is accepted, and one above it isn't" {
  department = sampled_as(102, 98)
  expect judge([department], 2, with_margin: false).can_accept() and not department.needs_recount(2)
  expect judge([department], 1.99, with_margin: false).obstacles == [:over_tolerance]
    and department.needs_recount(1.99)
}

test "recounts on suspicion don't fill a sample" {
  short = three_shelves([recounted(:random, 100), recounted(:suspicion, 100), unchecked()])
  expect judge([sampled_as(100, 100), short], 50, with_margin: false).obstacles == [:short_sample]
}

test "a department isn't sent back on part of its sample" {
  expect not three_shelves([recounted(:random, 0), unchecked(), unchecked()]).needs_recount(1)
}

test "a store has no estimate while a department has no sample" {
  verdict = judge([sampled_as(0, 0), three_shelves([])], 1, with_margin: false)
  expect verdict
    == Verdict { estimate: none, margin: none, obstacles: [:uncounted_shelves, :short_sample] }
}

test "a store can pass though one department is over" {
  poor = sampled_as(103, 100)
  expect judge([poor, sampled_as(100, 100)], 1, with_margin: false).can_accept()
    and poor.needs_recount(1)
}

// The sample is right, and the third shelf was counted as `counted` and found to have `found`.
fn corrected(counted: tally.Units, found: tally.Units) -> Department {
  suspected = Count { units: counted, recounts: [Recount { kind: :suspicion, units: found }] }
  three_shelves([recounted(:random, 100), recounted(:random, 100), suspected])
}

test "a found error is a share of the corrected total, and only changes the obstacles" {
  expect not corrected(97, 100).needs_recount(1) and corrected(100, 97).needs_recount(1)
  expect corrected(100, 101).needs_recount(0) and not corrected(100, 100).needs_recount(0)
  expect judge([corrected(1_000_000, 0)], 0, with_margin: false) == Verdict {
    ..judge([sampled_as(100, 100)], 0, with_margin: false),
    obstacles: [:found_too_much],
  }
}

test "found errors are judged over the whole store, and never cancel out" {
  expect judge([corrected(97, 100)], 1, with_margin: false).can_accept()
  expect judge([corrected(100, 97)], 1, with_margin: false).obstacles == [:found_too_much]
  expect judge([corrected(106, 100), sampled_as(100, 100)], 1, with_margin: false).can_accept()
  expect judge([corrected(104, 100), corrected(97, 100)], 1, with_margin: false).obstacles
    == [:found_too_much]
}

test "any error that's found in a department with no units is over the tolerance" {
  empty = Count { units: 0, recounts: [Recount { kind: :random, units: 0 }] }
  emptied = Count { units: 1, recounts: [Recount { kind: :suspicion, units: 0 }] }
  expect three_shelves([empty, empty, emptied]).needs_recount(99.99)
  expect not three_shelves([empty, empty, empty]).needs_recount(0)
  expect judge([three_shelves([empty, empty, emptied])], 99.99, with_margin: false).obstacles
    == [:found_too_much]
  expect judge([three_shelves([empty, empty, empty])], 0, with_margin: false).can_accept()
}

// The third shelf's gap is 50 units of the 300.
test "a store is unproven if its margin takes it over the tolerance, and nothing else is wrong" {
  flawless = [sampled_as(100, 100)]
  expect judge(flawless, 16.67, with_margin: true).can_accept()
  expect judge(flawless, 16.66, with_margin: true).obstacles == [:unproven]
  expect judge([sampled_as(102, 98)], 1, with_margin: true).obstacles == [:over_tolerance]

  uncounted = three_shelves([recounted(:random, 100), recounted(:random, 100)])
  expect judge([uncounted], 1, with_margin: true).obstacles == [:uncounted_shelves]
}

test "a store has no margin while any sample is short" {
  short = three_shelves([recounted(:random, 100), unchecked(), unchecked()])
  verdict = judge([sampled_as(100, 100), short], 1, with_margin: true)
  expect verdict.margin is none and verdict.obstacles == [:short_sample]
}
