// The summary of a store's count, and its acceptance.
import error
import format { Flat }
import json { Json }
import sql { Row }
import server/db { Tx }
import server/http
import server/verbs { Verbs }
import ./access { Caller, Locked, Reviewers, Seen, Stocktake, Supervisors }
import ./estimate { Estimate }
import ./margin { Margin }
import ./recounts { ByCount }
import ./restarts { Restarted }
import ./stocktakes { Plan }
import ./tally { Count, Recount, Units }
import ./verdict { Department, Obstacle }

pub fn add_routes(edit router: http.Router<Text>) {
  router.with(http.Options { cpu: 2s }, whole_store => {
    whole_store.query("GET /stocktakes/:id/summary", show_summary)
    whole_store.change("POST /stocktakes/:id/acceptance", accept)
  })
}

// A store has up to 20,000 counts, so its figures read only these columns of each.
data CountedUnits is Row { id: Int, department_id: Int, units: Units }

// Reads all that a verdict or a summary depends on.
pub fn load(edit tx: Tx, seen: Seen) -> List<(Plan, Department)> {
  // All that was read goes into the result.
  claim if succeeds {
    any assemble(plans, rows, recounts_of, restarts_of) returned assembled {
      result == assembled
        and stocktakes.plans(_, seen) returned plans
        and Tx.all<CountedUnits>(_, _) returned rows
        and Tx.all<Restarted>(_, _) returned restarts_of
        and any recounts.by_count(_, _) returned found { identical(found, recounts_of) }
    }
  }

  recounted = recounts.by_count(edit tx, seen.deciding_recounts())
  counts = tx.all<CountedUnits>("select id, department_id, units from {seen.counts()}")
  restarted = restarts.by_department(edit tx, seen)
  assemble(stocktakes.plans(edit tx, seen), counts, recounted, restarted)
}

fn assemble(
  plans: [Plan],
  rows: [CountedUnits],
  recounted: ByCount,
  restarted: [Restarted],
) -> List<(Plan, Department)> {
  claim result.map(each => each.0) == plans

  // Each department has all of its own counts and no others, each with its own recounts.
  claim every (plan, department) in result {
    department.shelves == plan.shelves
      and department.required_sample == plan.required_sample
      and department.counts == counts_of(plan.id, rows, recounted)
  }

  var counts = Map<Int, List<Count>>()
  for at, stored in rows {
    invariant every id: Int {
      (counts.get(id) else []) == counts_of(id, rows[..at], recounted)
    }

    count = recounts.tallied(stored.units, recounted.get(stored.id) else [])
    counts.get_or_insert(stored.department_id, []).push(count)
  }

  plans.map(plan => {
    department = Department {
      shelves: plan.shelves,
      required_sample: plan.required_sample,
      counts: counts.get(plan.id) else [],
      restarts: restarted.filter(row => row.department_id == plan.id).sum(row => row.restarts),
    }

    (plan, department)
  })
}

spec fn counts_of(department_id: Int, rows: [CountedUnits], recounted: ByCount) -> [Count] {
  rows.filter(row => row.department_id == department_id).map(row => Count {
    units: row.units,
    recounts: (recounted.get(row.id) else []).map(stored => Recount {
      kind: stored.kind,
      units: stored.units,
    }),
  })
}

pub data DepartmentSummary {
  plan: Flat<Plan>,
  restarts: Int,
  counted_shelves: Int,
  sampled_shelves: Int,
  counted_units: Int,
  corrected_units: Int,
  found_error_units: Int,
  estimate: Estimate?,
}

pub DepartmentSummary is Json { writes_null = true }

pub fn summarize(plan: Plan, department: Department) -> DepartmentSummary {
  spec counts = department.counts
  claim result.plan.value == plan and result.estimate == department.estimate()
  claim result.restarts == department.restarts and result.counted_shelves == counts.size
  claim result.sampled_shelves == verdict.sampled_shelves(department)
  claim result.counted_units == counts.sum(count => count.units)
  claim result.corrected_units == counts.sum(count => count.total())
  claim result.found_error_units == tally.found_error(counts)

  DepartmentSummary {
    plan: Flat(plan),
    restarts: department.restarts,
    counted_shelves: department.counts.size,
    sampled_shelves: tally.sample_of(department.counts).size,
    counted_units: department.counts.sum(count => Int(count.units)),
    corrected_units: department.corrected_units(),
    found_error_units: tally.found_error(department.counts),
    estimate: department.estimate(),
  }
}

data Summary {
  stocktake: Flat<Stocktake>,
  acceptable: Bool,
  obstacles: List<Obstacle>,
  estimate: Estimate?,
  margin: Margin?,
  widenings: Int,
  restarts: Int,
  counted_units: Int,
  corrected_units: Int,
  found_error_units: Int,
  departments: List<DepartmentSummary>,
}

Summary is Json { writes_null = true }

fn show_summary(caller: Caller<Reviewers>, edit tx: Tx, id: Int) -> Summary {
  seen = access.see(edit tx, caller, id)
  summarize_store(seen.stocktake, load(edit tx, seen))
}

fn summarize_store(stocktake: Stocktake, loaded: [(Plan, Department)]) -> Summary {
  claim result.stocktake.value == stocktake and result.widenings == stocktake.widenings

  // The client is shown the same verdict that acceptance goes by, and an acceptance stands.
  claim if verdict.judge(
    loaded.map(each => each.1),
    stocktake.tolerance_percent,
    stocktake.with_margin,
  ) returns decided {
    (if stocktake.accepted_at is none {
      result.obstacles == decided.obstacles
    } else {
      result.obstacles.is_empty()
    })
      and result.estimate == decided.estimate
      and result.margin == decided.margin
  }

  claim result.acceptable == result.obstacles.is_empty()
  claim result.departments.size == loaded.size
  claim every i in 0..loaded.size { result.departments[i] == summarize(loaded[i].0, loaded[i].1) }
  claim result.restarts == result.departments.sum(each => each.restarts)
  claim result.counted_units == result.departments.sum(each => each.counted_units)
  claim result.corrected_units == result.departments.sum(each => each.corrected_units)
  claim result.found_error_units == result.departments.sum(each => each.found_error_units)

  decided =
    verdict.judge(loaded.map(each => each.1), stocktake.tolerance_percent, stocktake.with_margin)
  departments = loaded.map(((plan, department)) => summarize(plan, department))

  // A store may have been accepted before its found errors could stop it.
  obstacles = if stocktake.accepted_at is none { decided.obstacles } else { List<Obstacle>() }
  Summary {
    stocktake: Flat(stocktake),
    acceptable: obstacles.is_empty(),
    obstacles,
    estimate: decided.estimate,
    margin: decided.margin,
    widenings: stocktake.widenings,
    restarts: departments.sum(department => department.restarts),
    counted_units: departments.sum(department => department.counted_units),
    corrected_units: departments.sum(department => department.corrected_units),
    found_error_units: departments.sum(department => department.found_error_units),
    departments,
  }
}

fn accept(caller: Caller<Supervisors>, edit tx: Tx, id: Int) {
  // The figures are read under the store's lock, so they can't go stale before the commit.
  claim before load(_, seen) {
    any access.lock(_, _, _) returned locked { locked.seen == seen }
  }

  // A store that passes is accepted. main.stet claims that no other is.
  claim after verdict.judge(_, _, _) returned decided {
    if decided.obstacles.is_empty() { mark_accepted called }
  }

  claim if succeeds { mark_accepted returned _ }

  locked = access.lock(edit tx, caller, id)
  departments = load(edit tx, locked.seen).map(each => each.1)
  stocktake = locked.seen.stocktake
  decided = verdict.judge(departments, stocktake.tolerance_percent, stocktake.with_margin)
  if decided.obstacles.first() is some(obstacle) { fail refusal(obstacle) }
  mark_accepted(edit tx, locked, caller)
}

fn refusal(obstacle: Obstacle) -> error.Error {
  match obstacle {
    :uncounted_shelves => error.conflict("Some shelves aren't counted.", code: "uncounted_shelves")
    :short_sample =>
      error.conflict("A department needs more random recounts.", code: "short_sample")
    :over_tolerance => error.conflict("The error is over the tolerance.", code: "over_tolerance")
    :found_too_much =>
      error.conflict("The errors that were found are over the tolerance.", code: "found_too_much")
    :unproven =>
      error.conflict("The error plus its margin is over the tolerance.", code: "unproven")
  }
}

fn mark_accepted(edit tx: Tx, locked: Locked, by: Caller<Supervisors>) {
  tx.must_change("update {locked.stocktake()} set accepted_at = now(), accepted_by = {by.id}")
}
