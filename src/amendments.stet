// A counter amends a typing slip, until the auditors come into it.
import error
import json { Json }
import sql { Row }
import server/db { Tx }
import server/http
import server/verbs { Verbs }
import ./access { Caller, Counters, Locked, RecentRecount }
import ./counting
import ./stocktakes { Label }
import ./tally { Units }

pub fn add_routes(edit router: http.Router<Text>) {
  router.change("POST /stocktakes/:id/amendments", submit_amendment)
}

data Amendment is Json { shelf: Label, units: Units }
data Submitted is Row { id: Int, department_id: Int, counter_id: Int }

fn submit_amendment(counter: Caller<Counters>, edit tx: Tx, id: Int, new: Amendment) {
  locked = access.lock(edit tx, counter, id)
  shelf = counting.find_shelf(edit tx, locked.seen, new.shelf)
  count = tx.one<Submitted>("select * from {locked.counts()} where shelf_id = {shelf.id}")
    else fail error.conflict("That shelf hasn't been counted.", code: "not_counted")
  if count.counter_id != counter.id {
    fail error.conflict("Another counter submitted that count.", code: "not_your_count")
  }

  if is_too_late(edit tx, locked, count) {
    fail error.conflict("That count can no longer be amended.", code: "too_late")
  }

  tx.must_change("""
    update {locked.counts()} set first_units = coalesce(first_units, units), units = {new.units}
    where id = {count.id}
    """)
}

// A draw closes the whole department. If it only closed the shelves that were drawn, a counter
// could find those by sending each figure again. A widening may yet draw the others, too.
fn is_too_late(edit tx: Tx, locked: Locked, count: Submitted) -> Bool {
  drawn = tx.one<Int>("""
    select id from {locked.counts()} where department_id = {count.department_id} and is_drawn limit 1
    """)
  if drawn is not none { return true }

  tx.one<RecentRecount>("select * from {locked.seen.latest_recounts(count.id, 1)} latest")
    is not none
}
