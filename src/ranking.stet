// Ranks the counters of one kind of goods on speed and accuracy.
import json { Json }
import ./estimate { Percent }

pub data Score { units_per_hour: Int, error_percent: Percent }

// Each is from 1, and counters who tie share a rank.
pub data Ranks is Json { overall: Int, speed: Int, accuracy: Int }

// Returns each counter's ranks, in the order of `scores`.
pub fn rank(scores: [Score]) -> List<Ranks> {
  claim result.size == scores.size
  claim every i in 0..scores.size {
    result[i].speed == 1 + scores.count(other => other.units_per_hour > scores[i].units_per_hour)
      and result[i].accuracy
        == 1 + scores.count(other => other.error_percent < scores[i].error_percent)
  }

  // The overall rank goes by the sum of those two, and the more accurate counter wins a tie.
  claim every mine in result {
    mine.overall == 1 + result.count(other => is_ahead(other, mine))
  }

  // Two counters share it only if both of their figures are the same.
  claim every i in 0..scores.size {
    every j in 0..scores.size {
      (result[i].overall == result[j].overall) == (scores[i] == scores[j])
    }
  }

  // Whoever is better at one thing, and no worse at the other, is ranked higher.
  claim every i in 0..scores.size {
    every j in 0..scores.size {
      if outdoes(scores[i], scores[j]) { result[i].overall < result[j].overall }
    }
  }

  placings = scores.map(score => placing(scores, score))
  placings.map(mine => Ranks {
    overall: 1 + placings.count(other => other.beats(mine)),
    speed: 1 + mine.faster,
    accuracy: 1 + mine.more_accurate,
  })
}

spec fn is_ahead(a: Ranks, b: Ranks) -> Bool {
  if a.speed + a.accuracy == b.speed + b.accuracy {
    a.accuracy < b.accuracy
  } else {
    a.speed + a.accuracy < b.speed + b.accuracy
  }
}

spec fn outdoes(a: Score, b: Score) -> Bool {
  a.units_per_hour >= b.units_per_hour and a.error_percent <= b.error_percent and a != b
}

// How many counters are ahead of one.
data Placing { faster: Size, more_accurate: Size }

fn placing(scores: [Score], mine: Score) -> Placing {
  Placing {
    faster: scores.count(other => other.units_per_hour > mine.units_per_hour),
    more_accurate: scores.count(other => other.error_percent < mine.error_percent),
  }
}

// Speed and accuracy count equally, and accuracy breaks a tie.
fn Placing.beats(self, other: Placing) -> Bool {
  (mine, theirs) = (@faster + @more_accurate, other.faster + other.more_accurate)
  mine < theirs or (mine == theirs and @more_accurate < other.more_accurate)
}
