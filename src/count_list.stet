// The supervisor's list of each shelf's count and recounts.
import json { Json }
import sql { Row }
import server/db { Page, Tx }
import server/http
import server/owned
import server/verbs { Verbs }
import ./access { Caller, Seen, Supervisors }
import ./counting { StoredCount }
import ./recounts { ByCount, RecountedUnits }
import ./tally { Kind, Units }

pub fn add_routes(edit router: http.Router<Text>) {
  router.query("GET /stocktakes/:id/counts", list_counts)
}

data ListedRecount is Json { kind: Kind, units: Units, first_units: Units }

data ListedCount is Json {
  shelf: Text,
  counter_id: Int,
  seconds: Int,
  counted_units: Units,
  first_units: Units,
  recounts: List<ListedRecount>,
  corrected_units: Units,
}

fn list_counts(
  caller: Caller<Supervisors>,
  edit tx: Tx,
  id: Int,
  paging: owned.Wanted<1000>,
) -> Page<ListedCount> {
  // The reply is made of the page that was read, and the recounts that were grouped for it.
  claim if succeeds {
    any list_items(counts, _, recounted) returned items {
      result.items == items
        and any Tx.page<StoredCount>(_, _, _, _) returned page { page.items == counts }
        and any recounts.by_count(_, _) returned found { identical(found, recounted) }
    }
  }

  seen = access.see(edit tx, caller, id)
  page = tx.page<StoredCount>(seen.counts(), "id", paging.page())
  labels = labels_of(edit tx, seen, page.items.map(count => count.shelf_id))
  recounted = recounts.by_count(edit tx, seen.recounts_of(page.items.map(count => count.id)))
  Page { items: list_items(page.items, labels, recounted), next: page.next }
}

data Labeled is Row { id: Int, label: Text }

fn labels_of(edit tx: Tx, seen: Seen, shelf_ids: [Int]) -> Map<Int, Text> {
  shelves = tx.all<Labeled>("select id, label from {seen.shelves()} where id = any({shelf_ids})")
  Map.of(shelves, shelf => (shelf.id, shelf.label))
}

fn list_items(
  counts: [StoredCount],
  labels: Map<Int, Text>,
  recounted: ByCount,
) -> List<ListedCount> {
  // Each count is listed with all of its own recounts, in order, and no others.
  claim result.size == counts.size
  claim every i in 0..counts.size {
    shows(result[i], counts[i], recounted.get(counts[i].id) else [])
  }

  counts.map(count => {
    shelf = labels.get(count.shelf_id) else panic("a count is of one of its store's shelves")
    list_item(shelf, count, recounted.get(count.id) else [])
  })
}

fn list_item(shelf: Str, count: StoredCount, rows: [RecountedUnits]) -> ListedCount {
  ListedCount {
    shelf,
    counter_id: count.counter_id,
    seconds: count.seconds,
    counted_units: count.units,
    first_units: count.first_units else count.units,
    recounts: rows.map(row => ListedRecount {
      kind: row.kind,
      units: row.units,
      first_units: row.first_units,
    }),
    corrected_units: recounts.tallied(count.units, rows).total(),
  }
}

spec fn shows(item: ListedCount, count: StoredCount, rows: [RecountedUnits]) -> Bool {
  item.counted_units == count.units
    and item.corrected_units == (rows.last()?.units else count.units)
    and item.recounts.size == rows.size
    and every i in 0..rows.size {
      item.recounts[i].kind == rows[i].kind and item.recounts[i].units == rows[i].units
    }
}
