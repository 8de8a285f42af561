// A store whose margin takes it over the tolerance has its samples doubled, to narrow that margin.
import error
import server/db { Tx }
import server/http
import server/verbs { Verbs }
import ./acceptance
import ./access { Caller, Locked, Supervisors }
import ./counting
import ./stocktakes { Plan }
import ./verdict { Department }

pub fn add_routes(edit router: http.Router<Text>) {
  router.with(http.Options { cpu: 2s }, whole_store => {
    whole_store.change("POST /stocktakes/:id/widening", widen)
  })
}

fn widen(caller: Caller<Supervisors>, edit tx: Tx, id: Int) {
  // The figures are read under the store's lock, so two requests at once can't both widen it.
  claim before acceptance.load(_, seen) {
    any access.lock(_, _, _) returned locked { locked.seen == seen }
  }

  // A store that's unproven is widened. main.stet claims that no other is.
  claim after verdict.judge(_, _, _) returned decided {
    if decided.obstacles.has(:unproven) { widen_samples called }
  }

  locked = access.lock(edit tx, caller, id)
  loaded = acceptance.load(edit tx, locked.seen)
  stocktake = locked.seen.stocktake
  decided =
    verdict.judge(loaded.map(each => each.1), stocktake.tolerance_percent, stocktake.with_margin)
  if not decided.can_widen() {
    fail error.conflict("Only an unproven store can be widened.", code: "no_widening_needed")
  }

  widen_samples(edit tx, locked, loaded)
}

fn widen_samples(edit tx: Tx, locked: Locked, loaded: [(Plan, Department)]) {
  // Each sample that can grow is drawn to twice its size, or to all of its shelves.
  claim if succeeds {
    every (plan, department) in loaded {
      doubled = min(2 * department.required_sample, department.shelves)
      doubled == plan.required_sample or any counting.draw_sample(_, _, wider) returned _ {
        wider.id == plan.id and wider.required_sample == doubled
      }
    }
  }

  locked.count_widening(edit tx)
  for (plan, department) in loaded {
    required_sample = department.doubled_sample()
    if required_sample == plan.required_sample { continue }
    tx.must_change(
      "update {locked.departments()} set required_sample = {required_sample} where id = {plan.id}"
    )
    counting.draw_sample(edit tx, locked, Plan { ..plan, required_sample })
  }
}
