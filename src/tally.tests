fn random(units: Units) -> Recount { Recount { kind: :random, units } }
fn suspicion(units: Units) -> Recount { Recount { kind: :suspicion, units } }

test "an overcount and an undercount add up" {
  over = Count { units: 105, recounts: [random(100)] }
  under = Count { units: 95, recounts: [random(100)] }
  expect sample_of([over, under, Count { units: 7 }])
    == Sample { size: 2, units: 200, error: 10, squared_error: 50 }
}

test "a recount on suspicion corrects the total, and isn't sampled" {
  count = Count { units: 500, recounts: [suspicion(60), suspicion(50)] }
  expect count.total() == 50
  expect sample_of([count]) == Sample { size: 0, units: 0, error: 0, squared_error: 0 }
}

test "a correction before or after the random recount doesn't hide the counter's mistake" {
  count = Count { units: 90, recounts: [suspicion(100), random(100), suspicion(90)] }
  expect sample_of([count]) == Sample { size: 1, units: 100, error: 10, squared_error: 100 }
}

expect sample_of([]) == Sample { size: 0, units: 0, error: 0, squared_error: 0 }

test "found errors add up, and go by each shelf's latest recount" {
  over = Count { units: 100, recounts: [random(70), suspicion(90)] }
  under = Count { units: 100, recounts: [suspicion(5), random(110)] }
  expect found_error([over, under, Count { units: 7 }]) == 20
}
