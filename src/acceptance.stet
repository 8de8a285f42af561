// The summary of a store's count, and its acceptance.
import error
import format { Flat }
import json { Json }
import sql { Row }
import server/db { Tx }
import server/http
import server/verbs { Verbs }
import ./access { Caller, Locked, Reviewers, Seen, Stocktake, Supervisors }
import ./estimate { Estimate }
import ./recounts
import ./stocktakes { Plan }
import ./tally { Count, Units }
import ./verdict { Department, Obstacle }

pub fn add_routes(edit router: http.Router<Text>) {
  router.with(http.Options { cpu: 2s }, whole_store => {
    whole_store.query("GET /stocktakes/:id/summary", show_summary)
    whole_store.change("POST /stocktakes/:id/acceptance", accept)
  })
}

data StoredCount is Row { id: Int, department_id: Int, units: Units }

// Reads all that a verdict depends on.
pub fn load(edit tx: Tx, seen: Seen) -> List<(Plan, Department)> {
  recounted = recounts.by_count(edit tx, seen.recounts())
  var counts = Map<Int, List<Count>>()
  for stored in tx.all<StoredCount>("select id, department_id, units from {seen.counts()}") {
    count = Count { units: stored.units, recounts: recounted.get(stored.id) else [] }
    counts.get_or_insert(stored.department_id, []).push(count)
  }

  stocktakes.plans(edit tx, seen).map(plan => {
    department = Department {
      shelves: plan.shelves,
      required_sample: plan.required_sample,
      counts: counts.get(plan.id) else [],
    }

    (plan, department)
  })
}

pub data DepartmentSummary {
  plan: Flat<Plan>,
  counted_shelves: Int,
  sampled_shelves: Int,
  counted_units: Int,
  corrected_units: Int,
  estimate: Estimate?,
}

pub DepartmentSummary is Json { writes_null = true }

pub fn summarize(plan: Plan, department: Department) -> DepartmentSummary {
  DepartmentSummary {
    plan: Flat(plan),
    counted_shelves: department.counts.size,
    sampled_shelves: tally.sample_of(department.counts).size,
    counted_units: department.counts.sum(count => Int(count.units)),
    corrected_units: department.counts.sum(count => Int(count.total())),
    estimate: department.estimate(),
  }
}

data Summary {
  stocktake: Flat<Stocktake>,
  acceptable: Bool,
  obstacles: List<Obstacle>,
  estimate: Estimate?,
  counted_units: Int,
  corrected_units: Int,
  departments: List<DepartmentSummary>,
}

Summary is Json { writes_null = true }

fn show_summary(caller: Caller<Reviewers>, edit tx: Tx, id: Int) -> Summary {
  seen = access.see(edit tx, caller, id)
  loaded = load(edit tx, seen)
  decided = verdict.judge(loaded.map(each => each.1), seen.stocktake.tolerance_percent)
  departments = loaded.map(((plan, department)) => summarize(plan, department))
  Summary {
    stocktake: Flat(seen.stocktake),
    acceptable: decided.can_accept(),
    obstacles: decided.obstacles,
    estimate: decided.estimate,
    counted_units: departments.sum(department => department.counted_units),
    corrected_units: departments.sum(department => department.corrected_units),
    departments,
  }
}

fn accept(caller: Caller<Supervisors>, edit tx: Tx, id: Int) {
  claim before mark_accepted(_, locked, _) {
    any verdict.judge(_, tolerance) returned decided {
      decided.can_accept() and tolerance == locked.seen.stocktake.tolerance_percent
    }
  }

  locked = access.lock(edit tx, caller, id)
  departments = load(edit tx, locked.seen).map(each => each.1)
  decided = verdict.judge(departments, locked.seen.stocktake.tolerance_percent)
  if decided.obstacles.first() is some(obstacle) { fail refusal(obstacle) }
  mark_accepted(edit tx, locked, caller)
}

fn refusal(obstacle: Obstacle) -> error.Error {
  match obstacle {
    :uncounted_shelves => error.conflict("Some shelves aren't counted.", code: "uncounted_shelves")
    :short_sample =>
      error.conflict("A department needs more random recounts.", code: "short_sample")
    :over_tolerance => error.conflict("The error is over the tolerance.", code: "over_tolerance")
  }
}

fn mark_accepted(edit tx: Tx, locked: Locked, by: Caller<Supervisors>) {
  tx.must_change("update {locked.stocktake()} set accepted_at = now(), accepted_by = {by.id}")
}
