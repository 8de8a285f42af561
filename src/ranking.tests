fn score(units_per_hour: Int, error_percent: Percent) -> Score {
  Score { units_per_hour, error_percent }
}

test "a good all-rounder comes before the fastest and the most accurate" {
  expect rank([score(900, 5), score(800, 1), score(100, 0), score(700, 2)]) == [
    Ranks { overall: 3, speed: 1, accuracy: 4 },
    Ranks { overall: 1, speed: 2, accuracy: 2 },
    Ranks { overall: 2, speed: 4, accuracy: 1 },
    Ranks { overall: 4, speed: 3, accuracy: 3 },
  ]
}

test "the more accurate counter wins a tie" {
  expect rank([score(900, 5), score(100, 1)]).map(ranks => ranks.overall) == [2, 1]
}

test "counters with the same figures share a rank" {
  expect rank([score(5, 1), score(4, 2), score(5, 1)]).map(ranks => ranks.overall) == [1, 3, 1]
}

expect rank([]).is_empty()
