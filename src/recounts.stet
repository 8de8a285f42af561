// Auditors recount the shelves that were drawn, and any that they suspect.
import error
import json { Json }
import sql { Row }
import server/db { Tx }
import server/http { Created }
import server/verbs { Verbs }
import ./access { Auditors, Caller, StoredRecount }
import ./accounts { Added }
import ./counting
import ./stocktakes { Label }
import ./tally { Count, Kind, Recount, Units }

pub fn add_routes(edit router: http.Router<Text>) {
  router.change("POST /stocktakes/:id/recounts", submit_recount)
}

const max_on_suspicion = 20  // for one count

data NewRecount is Json { shelf: Label, kind: Kind, units: Units }

fn submit_recount(
  auditor: Caller<Auditors>,
  edit tx: Tx,
  id: Int,
  new: NewRecount,
) -> Created<Added> {
  locked = access.lock(edit tx, auditor, id)
  count = counting.current_count(edit tx, locked.seen, new.shelf)
  if new.kind == :random and not count.is_drawn {
    fail error.conflict("That shelf isn't in the random sample.", code: "not_drawn")
  }

  if new.kind == :suspicion {
    // One of these may be the random recount.
    rows = locked.seen.latest_recounts(count.id, max_on_suspicion + 1)
    recent = tx.all<StoredRecount>("select * from {rows} recent order by id")
    if recent.last() is some(latest)
        and latest.kind == :suspicion
        and latest.auditor_id == auditor.id
        and latest.units == new.units {
      return Created(Added { id: latest.id })
    }

    if recent.count(recount => recount.kind == :suspicion) >= max_on_suspicion {
      fail error.conflict("That shelf has had 20 recounts on suspicion.", code: "too_many_recounts")
    }
  }

  added = tx.execute_one<Added>("""
    insert into {locked.recounts()} (stocktake_id, count_id, auditor_id, kind, units)
    values ({id}, {count.id}, {auditor.id}, {new.kind}, {new.units})
    on conflict do nothing returning id
    """)
    else fail error.conflict("That shelf has had its random recount.", code: "already_sampled")
  Created(added)
}

// A request may read a million recounts for their figures, so it reads only these columns of each.
pub data RecountedUnits is Row { count_id: Int, kind: Kind, units: Units, first_units: Units }

// Each count's recounts, oldest first, under the count's id.
pub type ByCount = Map<Int, List<RecountedUnits>>

// Recounts are added under the stocktake's lock, so their ids are in the order that they were made.
pub fn by_count(edit tx: Tx, rows: sql.Rows<StoredRecount>) -> ByCount {
  claim if succeeds {
    any Tx.all<RecountedUnits>(_, _) returned rows_read { result == group_by_count(rows_read) }
  }

  group_by_count(tx.all<RecountedUnits>("""
    select count_id, kind, units, coalesce(first_units, units) as first_units
    from {rows} stored order by id
    """))
}

fn group_by_count(rows: [RecountedUnits]) -> ByCount {
  // Each count gets all of its own recounts, in order, and no others.
  claim every id: Int {
    (result.get(id) else []) == rows.filter(row => row.count_id == id)
  }

  rows.group_by(row => row.count_id)
}

// A count, as the tally takes it.
pub fn tallied(units: Units, recounts: [RecountedUnits]) -> Count {
  Count { units, recounts: recounts.map(row => Recount { kind: row.kind, units: row.units }) }
}
