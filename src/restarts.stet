// The departments whose estimated or found error is over the tolerance, and counting one again.
import error
import json { Json }
import sql { Row }
import server/db { Tx }
import server/http
import server/verbs { Verbs }
import ./acceptance { DepartmentSummary }
import ./access { Caller, Locked, Seen, Supervisors }
import ./stocktakes { Plan }
import ./tally { Shelves }
import ./verdict { Department, Tolerance }

pub fn add_routes(edit router: http.Router<Text>) {
  router.with(http.Options { cpu: 2s }, whole_store => {
    whole_store.query("GET /stocktakes/:id/departments-to-recount", list_to_recount)
    whole_store.change("POST /stocktakes/:id/departments/:department_id/restart", restart)
  })
}

data ToRecount is Json { items: List<DepartmentSummary> }

fn list_to_recount(caller: Caller<Supervisors>, edit tx: Tx, id: Int) -> ToRecount {
  seen = access.see(edit tx, caller, id)
  ToRecount { items: to_recount(acceptance.load(edit tx, seen), seen.stocktake.tolerance_percent) }
}

fn to_recount(loaded: [(Plan, Department)], tolerance: Tolerance) -> List<DepartmentSummary> {
  claim is_permutation(
    result,
    loaded
      .filter(each => each.1.needs_recount(tolerance))
      .map(each => acceptance.summarize(each.0, each.1)),
  )

  // Those with the most miscounted units come first, whether those were estimated or found. Ties
  // go by id, which is the layout's order.
  claim every i in 1..result.size {
    (earlier, later) = (result[i - 1], result[i])
    miscounted(earlier) > miscounted(later)
      or (miscounted(earlier) == miscounted(later) and earlier.plan.value.id <= later.plan.value.id)
  }

  var items = loaded
    .filter(((_, department)) => department.needs_recount(tolerance))
    .map(((plan, department)) => acceptance.summarize(plan, department))
  items.sort_by(item => (-miscounted(item), item.plan.value.id))
  items
}

fn miscounted(listed: DepartmentSummary) -> Int {
  claim listed.estimate is some(found)
    and result == max(found.error_units, listed.found_error_units)

  estimate = listed.estimate else panic("a department is only listed once its sample is in")
  max(estimate.error_units, listed.found_error_units)
}

// A bad sample can only be put aside by counting every shelf again, for a new draw. And a sample
// has to be finished first, so that a counter's mistakes can't go unrecorded. Each draw is twice
// the last, or the same wrong figures could be sent until a lucky sample passed them.
fn restart(caller: Caller<Supervisors>, edit tx: Tx, id: Int, department_id: Int) {
  claim before acceptance.load(_, seen) {
    any access.lock(_, _, _) returned locked { locked.seen == seen }
  }

  claim before start_again(_, locked, restarted, required_sample) {
    any acceptance.load(_, seen) returned loaded {
      seen == locked.seen and any (plan, department) in loaded {
        plan.id == restarted
          and department.needs_recount(seen.stocktake.tolerance_percent)
          and required_sample == min(2 * department.required_sample, department.shelves)
      }
    }
  }

  locked = access.lock(edit tx, caller, id)
  departments = acceptance.load(edit tx, locked.seen)
  (_, department) =
    departments.first_where(((plan, _)) => plan.id == department_id) else fail error.not_found()
  if not department.needs_recount(locked.seen.stocktake.tolerance_percent) {
    fail error.conflict("That department isn't one to recount.", code: "no_recount_needed")
  }

  start_again(edit tx, locked, department_id, department.doubled_sample())
}

fn start_again(edit tx: Tx, locked: Locked, department_id: Int, required_sample: Shelves) {
  tx.must_change(
    "update {locked.departments()} set required_sample = {required_sample} where id = {department_id}"
  )
  tx.must_change(
    "update {locked.counts()} set is_superseded = true where department_id = {department_id}"
  )
}

pub data Restarted is Row { department_id: Int, restarts: Int }

// Only a department that's fully counted is restarted, so each restart has superseded one count of
// each of its shelves. Going by those also covers stores from before restarts were shown.
pub fn by_department(edit tx: Tx, seen: Seen) -> List<Restarted> {
  tx.all<Restarted>("""
    select department_id, count(*) / count(distinct shelf_id) as restarts
    from {seen.superseded_counts()} group by department_id
    """)
}
