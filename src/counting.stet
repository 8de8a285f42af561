// Counters submit shelf totals, and a department's last one has its random sample drawn.
import error
import json { Json }
import random
import sql { Row }
import server/db { Page, Tx }
import server/http { Created }
import server/owned
import server/row
import server/verbs { Verbs }
import ./access { Caller, Counters, Crew, Locked, Seen }
import ./accounts { Added }
import ./stocktakes { Label, Plan }
import ./tally { Units }

pub fn add_routes(edit router: http.Router<Text>) {
  router.change("POST /stocktakes/:id/counts", submit_count)
  router.query("GET /stocktakes/:id/shelves", list_shelves)
}

pub data Shelf is Row { id: Int, department_id: Int }

pub fn find_shelf(edit tx: Tx, seen: Seen, label: Str) -> Shelf {
  tx.one<Shelf>("select * from {seen.shelves()} where label = {label}")
    else fail error.new(404, "This store has no such shelf.", code: "unknown_shelf")
}

// `first_units` is none until the count is amended.
pub data StoredCount is Row {
  id: Int,
  department_id: Int,
  shelf_id: Int,
  counter_id: Int,
  units: Units,
  first_units: Units?,
  seconds: Int,
  is_drawn: Bool,
}

pub fn current_count(edit tx: Tx, seen: Seen, label: Str) -> StoredCount {
  shelf = find_shelf(edit tx, seen, label)
  tx.one<StoredCount>("select * from {seen.counts()} where shelf_id = {shelf.id}")
    else fail error.conflict("That shelf hasn't been counted.", code: "not_counted")
}

type Seconds = Int where 1 <= it <= 86_400
data NewCount is Json { shelf: Label, units: Units, seconds: Seconds }

fn submit_count(counter: Caller<Counters>, edit tx: Tx, id: Int, new: NewCount) -> Created<Added> {
  locked = access.lock(edit tx, counter, id)
  shelf = find_shelf(edit tx, locked.seen, new.shelf)
  added = tx.execute_one<Added>("""
    insert into {locked.counts()} (stocktake_id, department_id, shelf_id, counter_id, units, seconds)
    values ({id}, {shelf.department_id}, {shelf.id}, {counter.id}, {new.units}, {new.seconds})
    on conflict do nothing returning id
    """)
    else fail error.conflict("That shelf has been counted.", code: "already_counted")

  plan = row.required(tx.find<Plan>(locked.seen.departments(), shelf.department_id))
  counted = row.required(
    tx.one<Int>("select count(*) from {locked.counts()} where department_id = {plan.id}")
  )
  if counted == plan.shelves { draw_sample(edit tx, locked, plan) }
  Created(added)
}

data Candidate is Row { id: Int, is_drawn: Bool }

// Draws as many more shelves as the department requires. Call it only once all of them are counted,
// so that no counter knows which are checked. A shelf that was recounted on suspicion has the same
// chance as any other. Leaving those out would keep the worst counts from the estimate.
pub fn draw_sample(edit tx: Tx, locked: Locked, plan: Plan) {
  // Nobody can steer or foresee the draw, as they could if its seed came from an id or the clock.
  claim before draw_more(counts, size, seed) {
    size == plan.required_sample
      and Tx.all<Candidate>(_, _) returned counts
      and any Random.bytes(_) returned bytes { bytes.size == 8 and seed == bytes.load_le64(0) }
  }

  counts = tx.all<Candidate>(
    "select id, is_drawn from {locked.counts()} where department_id = {plan.id} order by id"
  )
  drawn = draw_more(counts, plan.required_sample, Random.bytes(8).load_le64(0))
  tx.must_change("update {locked.counts()} set is_drawn = true where id = any({drawn})")
}

// Picks the counts that bring a sample up to `size`.
fn draw_more(counts: [Candidate], size: Size, seed: u64) -> List<Int> {
  require counts.count(count => count.is_drawn) <= size

  claim counts.count(count => count.is_drawn) + result.size == min(size, counts.size)

  // No shelf is drawn a second time.
  claim every id in result { counts.has(Candidate { id, is_drawn: false }) }
  claim if are_distinct(counts.map(count => count.id)) { are_distinct(result) }

  left = counts.filter(count => not count.is_drawn).map(count => count.id)
  draw(left, size - counts.count(count => count.is_drawn), seed)
}

fn draw(ids: [Int], size: Size, seed: u64) -> List<Int> {
  claim result.size == min(size, ids.size)
  claim every id in result { ids.has(id) }
  claim if are_distinct(ids) { are_distinct(result) }

  var rng = random.new(seed)
  rng.sample(ids, size)
}

spec fn are_distinct(ids: [Int]) -> Bool {
  every j in 0..ids.size {
    every i in 0..j { ids[i] != ids[j] }
  }
}

type Status = to_count | to_recount | done
Status is Json
Status is Row

// This has no figures, so that an auditor recounts blind.
data Progress is Json, Row { id: Int, department_id: Int, label: Text, status: Status }
data Filter is http.Query { department_id: Int? = none, status: Status? = none }

fn list_shelves(
  caller: Caller<Crew>,
  edit tx: Tx,
  id: Int,
  filter: Filter,
  paging: owned.Wanted<1000>,
) -> Page<Progress> {
  seen = access.see(edit tx, caller, id)

  // Postgres may take tonight's store to be empty, and would then run a join as one scan for each
  // shelf. It runs each of these subqueries once.
  var rows: sql.Rows<Progress> = """
    select id, department_id, label,
      case when id not in (select shelf_count.shelf_id from {seen.counts()}) then 'to_count'
        when id in (select shelf_count.shelf_id from {seen.counts_to_recount(caller)})
        then 'to_recount'
        else 'done' end as status
    from {seen.shelves()}
    """
  if filter.department_id is some(wanted) { rows = rows.where("department_id = {wanted}") }
  if filter.status is some(wanted) { rows = rows.where("status = {wanted}") }
  tx.page<Progress>(rows, "id", paging.page())
}
