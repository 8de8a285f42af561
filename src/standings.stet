// How each counter compares with the others who counted the same kind of goods, in any store.
import json { Json }
import sql { Row }
import server/db
import server/http
import server/verbs { Verbs }
import ./access { Caller, Ranked }
import ./estimate { Percent }
import ./ranking { Ranks, Score }
import ./stocktakes { Goods }

pub fn add_routes(edit router: http.Router<Text>) {
  router.read("GET /standings", list_goods)
  router.read("GET /standings/:goods", show_standings)
}

type Days = Int where 1 <= it <= 366
data Period is http.Query { days: Days = 30 }

data Kinds is Json { goods: List<Text> }

// The kinds of goods that a counter has counted, or for a supervisor, that anyone has.
fn list_goods(caller: Caller<Ranked>, period: Period) -> Kinds {
  Kinds {
    goods: db.all<Text>("""
      select distinct goods from {access.recent_work(caller, 24h * period.days)} work
      where counter_id in (select id from {access.named_counters(caller)}) order by goods
      """),
  }
}

data Totals is Row {
  counter_id: Int?,
  name: Text?,
  shelves: Int,
  units: Int,
  seconds: Int,
  sampled_shelves: Int,
  sampled_units: Int,
  error: Int,
}

fn Totals.units_per_hour(self) -> Int {
  @units.mul_div(3600, @seconds, :floor) else panic("each count took at least a second")
}

// This is measured as a department's error is. A counter has none until their first random recount.
fn Totals.score(self) -> Score? {
  if @sampled_shelves == 0 { return none }
  error_percent = Percent.from_ratio(100 * @error, max(@sampled_units, 1), :ceiling)
    else panic("the limit on a shelf's units keeps this in range")
  Score { units_per_hour: @units_per_hour(), error_percent }
}

data Standing {
  counter_id: Int?,
  name: Text?,
  shelves: Int,
  sampled_shelves: Int,
  units_per_hour: Int,
  error_percent: Percent?,
  rank: Ranks?,
}

Standing is Json { writes_null = true }

fn Totals.standing(self, rank: Ranks?) -> Standing {
  Standing {
    counter_id: @counter_id,
    name: @name,
    shelves: @shelves,
    sampled_shelves: @sampled_shelves,
    units_per_hour: @units_per_hour(),
    error_percent: @score()?.error_percent,
    rank,
  }
}

// The best come first, and those who can't be ranked yet come last.
fn in_order(counters: [Totals]) -> List<Standing> {
  sampled = counters.filter(counter => counter.score() is not none)
  ranks = ranking.rank(sampled.filter_map(counter => counter.score()))
  order = List.filled_by(sampled.size, i => i).sorted_by(i => ranks[i].overall)
  unranked = counters.filter(counter => counter.score() is none)
  order.map(i => sampled[i].standing(ranks[i])) + unranked.map(counter => counter.standing(none))
}

data Standings is Json { items: List<Standing> }

// Ties are left in the order of their figures, since the order of ids would hint at who is who.
fn show_standings(caller: Caller<Ranked>, goods: Goods, period: Period) -> Standings {
  counters = db.all<Totals>("""
    select account.id as counter_id, account.name,
      shelves, units, seconds, sampled_shelves, sampled_units, error
    from (
      select counter_id, count(*) as shelves, sum(units) as units, sum(seconds) as seconds,
        count(error) as sampled_shelves, coalesce(sum(sampled_units), 0) as sampled_units,
        coalesce(sum(error), 0) as error
      from {access.recent_work(caller, 24h * period.days)} work
      where goods = {goods} group by counter_id) totals
    left join {access.named_counters(caller)} on account.id = totals.counter_id
    order by shelves desc, units desc, seconds, sampled_shelves
    """)
  Standings { items: in_order(counters) }
}
