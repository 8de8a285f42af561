// A service for a stocktaking crew. Any number of copies can share the database. database.stet has
// the tables, access.stet says who may do what, and NOTES.md lists the rules that must always hold.

import cores
import keys
import settings
import system
import server/config
import server/db { Db }
import server/http
import server/slots { SlotTable, Slots }
import ./acceptance
import ./access { Role }
import ./accounts
import ./amendments
import ./count_list
import ./counting
import ./database
import ./recounts
import ./restarts
import ./standings
import ./stocktakes
import ./verdict
import ./widening

// Whichever route accepts a store has judged all of its departments by its own tolerance and with
// any margin that it asked for, in the same transaction.
claim before acceptance.mark_accepted(_, locked, _) inside db.change {
  any acceptance.load(_, seen) returned loaded {
    seen == locked.seen
      and any verdict.judge(departments, tolerance, with_margin) returned decided {
        departments == loaded.map(each => each.1)
          and tolerance == seen.stocktake.tolerance_percent
          and with_margin == seen.stocktake.with_margin
          and decided.obstacles.is_empty()
      }
  }
}

claim never uses access.Locked.stocktake except [acceptance.mark_accepted]

// In the same way, a store is only widened once it has been judged to be unproven.
claim before widening.widen_samples(_, locked, loaded) inside db.change {
  any acceptance.load(_, seen) returned found {
    seen == locked.seen
      and found == loaded
      and any verdict.judge(departments, tolerance, with_margin) returned decided {
        departments == loaded.map(each => each.1)
          and tolerance == seen.stocktake.tolerance_percent
          and with_margin == seen.stocktake.with_margin
          and decided.obstacles == [:unproven]
      }
  }
}

// Nothing else changes a required sample.
claim never uses access.Locked.departments except [
  restarts.start_again,
  stocktakes.add_department,
  widening.widen_samples,
]

// Only a supervisor's own route changes who a store's client is.
claim never uses access.Locked.give_to except [stocktakes.change_client]

// A store's recounts have no bound that fits in a request, so only paged lists may ask for them
// all.
claim never uses access.Seen.recounts except [count_list.list_counts, counting.list_shelves]

// No other route can add a recount, and so get around their limit.
claim never uses access.Locked.recounts except [recounts.submit_recount]

// Nor can any other route change one, and so get around the rules for amending it.
claim never uses access.Locked.recount except [amendments.replace_recount_figure]
claim never uses amendments.replace_recount_figure except [amendments.submit_recount_amendment]

// A read that grows with the crew's history waits for a slot, which leaves connections for the
// rest.
claim before access.recent_work(_, _) inside slots.run_when_free { true }

fn add_routes(edit router: http.Router<Text>) {
  accounts.add_routes(edit router)
  stocktakes.add_routes(edit router)
  counting.add_routes(edit router)
  amendments.add_routes(edit router)
  recounts.add_routes(edit router)
  count_list.add_routes(edit router)
  acceptance.add_routes(edit router)
  restarts.add_routes(edit router)
  widening.add_routes(edit router)
  standings.add_routes(edit router)
  router.health("/healthz", () => true)
}

// HOSTS lists the names that the server answers to, and DATABASE_URL names the database.
pub fn main() {
  system.private_file_modes()  // so that this machine's other users can't read what it saves
  host = settings.host("HOST") else "127.0.0.1"
  port = settings.port("PORT") else 8080
  admin_token = Keys.get("ADMIN_TOKEN") else fail config.invalid("ADMIN_TOKEN", "it isn't set")
  if not keys.has_min_size(admin_token, 16) {
    fail config.invalid("ADMIN_TOKEN", "it's under 16 bytes, so it could be guessed")
  }

  http_config = http.Config {
    max_body: 65_536,
    staff_role: Int(Role.admin),
    calls_per_tenant: 100,  // so that one account's waiting requests can't fill the server
  }

  // Check the settings first, since a migration can't be undone.
  http_config.validate(host)

  // A whole crew writes to one stocktake at once. Waiting for its lock (`access.lock`) suits that
  // better than the retries of serializable transactions.
  var opened = db.open_from_settings(db.all_read_committed())
  opened.migrate<database.Migrations>()

  // The cores share the database's connections, so they share the slots too.
  with Slots = SlotTable.new() {
    cores.each(config.core_count(port), _ => {
      with Db = opened {
        http.serve(
          host,
          port,
          http_config,
          request => access.sign_in(request, admin_token),
          http.json_errors,
          add_routes,
        )
      }
    })
  }
}
