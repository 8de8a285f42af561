// Whoever sent a count or a random recount can amend a typing slip in it, until it's too late. The
// two kinds take the same steps, and differ in when that is.
import error
import json { Json }
import sql
import server/db { Tx }
import server/http
import server/verbs { Verbs }
import ./access { Auditors, Caller, Counters, Locked, StoredRecount }
import ./counting { StoredCount }
import ./stocktakes { Label }
import ./tally { Units }

pub fn add_routes(edit router: http.Router<Text>) {
  router.change("POST /stocktakes/:id/amendments", submit_count_amendment)
  router.change("POST /stocktakes/:id/recount-amendments", submit_recount_amendment)
}

data Amendment is Json { shelf: Label, units: Units }

// The first figure is kept, however many amendments follow it.
fn replace_figure<T: sql.Named>(edit tx: Tx, row: sql.Writable<T, sql.Everyone>, units: Units) {
  tx.must_change("update {row} set first_units = coalesce(first_units, units), units = {units}")
}

// ## A count

fn submit_count_amendment(counter: Caller<Counters>, edit tx: Tx, id: Int, new: Amendment) {
  // It's all under the store's lock, so no draw or recount comes between the checks and the write.
  claim before counting.find_shelf(_, seen, _) {
    any access.lock(_, _, _) returned locked { locked.seen == seen }
  }

  // Only the caller's own count is changed, only in time, and to the figure that they sent.
  claim before replace_count_figure(_, locked, count, units) {
    access.lock(_, _, _) returned locked
      and any Tx.one<StoredCount>(_, _) returned found { found == some(count) }
      and count.counter_id == counter.id
      and is_too_late_for_count(_, locked, count) returned false
      and units == new.units
  }

  // Their own count is never refused while there's time.
  claim after Tx.one<StoredCount>(_, _) returned found {
    if found is some(count) and count.counter_id == counter.id { is_too_late_for_count called }
  }

  claim after is_too_late_for_count(_, _, _) returned is_late {
    if not is_late { replace_count_figure called }
  }

  locked = access.lock(edit tx, counter, id)
  count = counting.current_count(edit tx, locked.seen, new.shelf)
  if count.counter_id != counter.id {
    fail error.conflict("Another counter submitted that count.", code: "not_your_count")
  }

  if is_too_late_for_count(edit tx, locked, count) {
    fail error.conflict("That count can no longer be amended.", code: "too_late")
  }

  replace_count_figure(edit tx, locked, count, new.units)
}

// A draw closes the whole department. If it only closed the shelves that were drawn, a counter
// could find those by sending each figure again. A widening may yet draw the others, too.
fn is_too_late_for_count(edit tx: Tx, locked: Locked, count: StoredCount) -> Bool {
  // It's in time exactly when neither a drawn shelf nor a recount was found.
  claim if succeeds {
    result != (Tx.one<Int>(_, _) returned none and Tx.one<StoredRecount>(_, _) returned none)
  }

  drawn = tx.one<Int>("""
    select id from {locked.counts()} where department_id = {count.department_id} and is_drawn limit 1
    """)
  if drawn is not none { return true }

  tx.one<StoredRecount>("select * from {locked.seen.latest_recounts(count.id, 1)} latest")
    is not none
}

fn replace_count_figure(edit tx: Tx, locked: Locked, count: StoredCount, units: Units) {
  replace_figure(edit tx, locked.counts().where("id = {count.id}"), units)
}

// ## A random recount

fn submit_recount_amendment(auditor: Caller<Auditors>, edit tx: Tx, id: Int, new: Amendment) {
  // It's all under the store's lock, so no recount comes between the checks and the write.
  claim before counting.find_shelf(_, seen, _) {
    any access.lock(_, _, _) returned locked { locked.seen == seen }
  }

  // Only the caller's own recount is changed, only in time, and to the figure that they sent.
  claim before replace_recount_figure(_, locked, recount, units) {
    access.lock(_, _, _) returned locked
      and any Tx.one<StoredRecount>(_, _) returned found { found == some(recount) }
      and recount.auditor_id == auditor.id
      and is_too_late_for_recount(_, locked, recount) returned false
      and units == new.units
  }

  // Their own recount is never refused while there's time.
  claim after Tx.one<StoredRecount>(_, _) returned found {
    if found is some(recount) and recount.auditor_id == auditor.id {
      is_too_late_for_recount called
    }
  }

  claim after is_too_late_for_recount(_, _, _) returned is_late {
    if not is_late { replace_recount_figure called }
  }

  locked = access.lock(edit tx, auditor, id)
  shelf = counting.find_shelf(edit tx, locked.seen, new.shelf)
  recount = tx.one<StoredRecount>("select * from {locked.seen.random_recount(shelf.id)} found")
    else fail not_your_recount()
  if recount.auditor_id != auditor.id { fail not_your_recount() }
  if is_too_late_for_recount(edit tx, locked, recount) {
    fail error.conflict("That recount can no longer be amended.", code: "too_late")
  }

  replace_recount_figure(edit tx, locked, recount, new.units)
}

fn not_your_recount() -> error.Error {
  error.conflict("That shelf has no random recount of yours.", code: "not_your_recount")
}

// An auditor has to put a slip right before they move on in this store, and before anyone recounts
// that shelf again.
fn is_too_late_for_recount(edit tx: Tx, locked: Locked, recount: StoredRecount) -> Bool {
  // It's in time exactly when no later recount was found.
  claim if succeeds { result != (Tx.one<Int>(_, _) returned none) }

  later = locked.seen.first_recount(
    "id > {recount.id} and (count_id = {recount.count_id} or auditor_id = {recount.auditor_id})"
  )
  tx.one<Int>("select id from {later} later") is not none
}

fn replace_recount_figure(edit tx: Tx, locked: Locked, recount: StoredRecount, units: Units) {
  replace_figure(edit tx, locked.recount(recount), units)
}
