// How each counter compares with the others who counted the same kind of goods, in any store.
import error
import json { Json }
import sql { Row }
import server/db
import server/http
import server/slots
import server/verbs { Verbs }
import ./access { Caller, Ranked }
import ./estimate { Percent, is_rounded_up }
import ./ranking { Ranks, Score }
import ./stocktakes { Goods }

pub fn add_routes(edit router: http.Router<Text>) {
  router.read("GET /standings", list_goods)
  router.read("GET /standings/:goods", show_standings)
}

type Days = Int where 1 <= it <= 366
data Period is http.Query { days: Days = 30 }

// Long standings take seconds, so they get four of the 16 connections, and each account one.
fn in_turn<R>(read: fn() -> R fails error.Error) -> R {
  slots.run_when_free("standings", () => 4, 20s, max_per_tenant: 1, read)
    else fail error.new(429, "Too many standings have been asked for.", code: "busy")
}

data Kinds is Json { goods: List<Text> }

// The kinds of goods that a counter has counted, or for a supervisor, that anyone has.
fn list_goods(caller: Caller<Ranked>, period: Period) -> Kinds {
  Kinds {
    goods: in_turn(() => db.all<Text>("""
      select distinct goods from {access.recent_work(caller, 24h * period.days)} work
      where counter_id in (select id from {access.named_counters(caller)}) order by goods
      """)),
  }
}

// A shelf adds the smaller of the counter's figure and its corrected total to their speed, so that
// has neither what they missed nor what they made up. `least` passes over the null of a count that
// has no recount.
const speed_units: Sql = "least(counted_units, latest_units)"

// Only a random recount adds to their error.
const sampled_error: Sql = "abs(counted_units - sampled_units)"

data Totals is Row {
  counter_id: Int?,
  name: Text?,
  shelves: Int,
  units: Int,
  seconds: Int,
  sampled_shelves: Int,
  sampled_units: Int,
  error: Int,
}

fn Totals.units_per_hour(self) -> Int {
  claim if @seconds > 0 { result * @seconds <= 3600 * @units < (result + 1) * @seconds }

  @units.mul_div(3600, @seconds, :floor) else panic("each count took at least a second")
}

// This is measured as a department's error is. A counter has none until their first random recount.
fn Totals.score(self) -> Score? {
  claim (result is none) == (@sampled_shelves == 0)
  claim if result is some(score) {
    score.units_per_hour == @units_per_hour()
      and is_rounded_up(score.error_percent.units, 10_000 * @error, max(@sampled_units, 1))
  }

  // A counter who was out by even one unit isn't shown as perfect.
  claim if result is some(score) and @error > 0 { score.error_percent > 0 }

  if @sampled_shelves == 0 { return none }
  error_percent = Percent.from_ratio(100 * @error, max(@sampled_units, 1), :ceiling)
    else panic("the limit on a shelf's units keeps this in range")
  Score { units_per_hour: @units_per_hour(), error_percent }
}

data Standing {
  counter_id: Int?,
  name: Text?,
  shelves: Int,
  sampled_shelves: Int,
  units_per_hour: Int,
  error_percent: Percent?,
  rank: Ranks?,
}

Standing is Json { writes_null = true }

fn Totals.standing(self, rank: Ranks?) -> Standing {
  claim result.counter_id == @counter_id and result.name == @name and result.rank == rank
  claim result.shelves == @shelves and result.sampled_shelves == @sampled_shelves
  claim result.units_per_hour == @units_per_hour()
  claim result.error_percent == @score()?.error_percent

  Standing {
    counter_id: @counter_id,
    name: @name,
    shelves: @shelves,
    sampled_shelves: @sampled_shelves,
    units_per_hour: @units_per_hour(),
    error_percent: @score()?.error_percent,
    rank,
  }
}

fn in_order(counters: [Totals]) -> List<Standing> {
  claim is_permutation(result, with_ranks(counters))

  // The best come first, and those who can't be ranked yet come last.
  claim every i in 1..result.size {
    if result[i].rank is some(later) {
      result[i - 1].rank is some(earlier) and earlier.overall <= later.overall
    }
  }

  with_ranks(counters).sorted_by(standing => (standing.rank is none, standing.rank?.overall else 0))
}

// Those who have a score are ranked among themselves. The rest follow them, with no rank.
fn with_ranks(counters: [Totals]) -> List<Standing> {
  spec scored = counters.filter(counter => counter.score() is not none)
  claim result.size == counters.size
  claim if ranking.rank(scored.filter_map(counter => counter.score())) returns found {
    found.size == scored.size
      and every i in 0..scored.size { result[i] == scored[i].standing(found[i]) }
  }

  claim result[scored.size..]
    == counters.filter(counter => counter.score() is none).map(counter => counter.standing(none))

  sampled = counters.filter(counter => counter.score() is not none)
  ranks = ranking.rank(sampled.filter_map(counter => counter.score()))
  unranked = counters.filter(counter => counter.score() is none)
  List.filled_by(sampled.size, i => sampled[i].standing(ranks[i]))
    + unranked.map(counter => counter.standing(none))
}

data Standings is Json { items: List<Standing> }

// Ties are left in the order of their figures, since the order of ids would hint at who is who.
// A counter's query has only their own `account.id`, which puts them before anyone who's level.
fn show_standings(caller: Caller<Ranked>, goods: Goods, period: Period) -> Standings {
  counters = in_turn(() => db.all<Totals>("""
    select account.id as counter_id, account.name,
      shelves, units, seconds, sampled_shelves, sampled_units, error
    from (
      select counter_id, count(*) as shelves, sum({speed_units}) as units, sum(seconds) as seconds,
        count(sampled_units) as sampled_shelves, coalesce(sum(sampled_units), 0) as sampled_units,
        coalesce(sum({sampled_error}), 0) as error
      from {access.recent_work(caller, 24h * period.days)} work
      where goods = {goods} group by counter_id) totals
    left join {access.named_counters(caller)} on account.id = totals.counter_id
    order by shelves desc, units desc, seconds, sampled_shelves, account.id
    """))
  Standings { items: in_order(counters) }
}
