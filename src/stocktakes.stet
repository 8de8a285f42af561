// A supervisor sets out a store's departments and shelves, before the crew begins.
import error
import format { Flat }
import json { Json }
import sql { Row }
import time { Date }
import server/db { Page, Tx }
import server/http { Created }
import server/owned
import server/row
import server/verbs { Verbs }
import ./access { Caller, Everyone, Locked, Seen, Stocktake, Supervisors }
import ./accounts { Added, Name }
import ./margin
import ./tally { Shelves, max_shelves }
import ./verdict { Tolerance }

pub fn add_routes(edit router: http.Router<Text>) {
  router.read("GET /stocktakes", list_stocktakes)
  router.query("GET /stocktakes/:id", show_stocktake)
  router.change("POST /stocktakes/:id/client", change_client)

  // The largest store's labels have 800,000 characters, and a JSON escape takes up to 12 bytes.
  router.with(http.Options { max_body: 12 << 20, cpu: 2s }, large => {
    large.change("POST /stocktakes", add_stocktake)
  })
}

const max_departments = 200

pub type Label = Text
  where not it.is_blank() and it.char_count() <= 40, "must have 1 to 40 characters"

// Counters are compared within a kind of goods, so "Toys" and "toys " mustn't become two kinds.
pub type Goods = Text
  where 1 <= it.size <= 40 and it.bytes.all(byte => byte is 'a'..='z' | '0'..='9' | '-'),
    "must have 1 to 40 lower-case letters, digits and hyphens"

data NewDepartment is Json {
  name: Name,
  goods: Goods,
  required_sample: Shelves,
  shelves: List<Label>,
}

data NewStocktake is Json {
  store: Name,
  day: Date,
  client_id: Int,
  tolerance_percent: Tolerance,
  with_margin: Bool = false,
  departments: List<NewDepartment>,
}

fn check_layout(departments: [NewDepartment], with_margin: Bool) {
  if not 1 <= departments.size <= max_departments {
    fail error.bad_request("A store has 1 to 200 departments.")
  }

  if departments.sum(department => department.shelves.size) > max_shelves {
    fail error.bad_request("A store has at most 20,000 shelves.")
  }

  labels = departments.flat_map(department => department.shelves)
  if Set.of(labels).size < labels.size { fail error.bad_request("Two shelves have one label.") }
  if Set.of(departments.map(department => department.name)).size < departments.size {
    fail error.bad_request("Two departments have one name.")
  }

  if departments.any(department => department.required_sample > department.shelves.size) {
    fail error.bad_request("A department has fewer shelves than its required sample.")
  }

  if with_margin
      and not departments.all(each => margin.has_spread(each.shelves.size, each.required_sample)) {
    fail error.bad_request(
      "A margin needs a sample of 2 or more, unless a department has one shelf."
    )
  }
}

fn find_client(edit tx: Tx, caller: Caller<Supervisors>, id: Int) -> Int {
  tx.one<Int>("select id from {access.accounts(caller)} where id = {id} and role = 'client'")
    else fail error.bad_request("client_id isn't a client's account.")
}

fn add_stocktake(caller: Caller<Supervisors>, edit tx: Tx, new: NewStocktake) -> Created<Added> {
  check_layout(new.departments, new.with_margin)
  client_id = find_client(edit tx, caller, new.client_id)
  added = row.required(tx.execute_one<Added>("""
    insert into {access.new_stocktakes(caller)} (store, day, client_id, tolerance_percent, with_margin)
    values ({new.store}, {new.day}, {client_id}, {new.tolerance_percent}, {new.with_margin})
    returning id
    """))
  locked = access.lock(edit tx, caller, added.id)
  for department in new.departments { add_department(edit tx, locked, department) }
  Created(added)
}

data NewShelf is Row { stocktake_id: Int, department_id: Int, label: Text }

fn add_department(edit tx: Tx, locked: Locked, new: NewDepartment) {
  stocktake_id = locked.seen.stocktake.id
  department_id = row.required(tx.execute_one<Int>("""
    insert into {locked.departments()} (stocktake_id, name, goods, shelves, required_sample)
    values ({stocktake_id}, {new.name}, {new.goods}, {new.shelves.size}, {new.required_sample})
    returning id
    """))
  shelves = new.shelves.map(label => NewShelf { stocktake_id, department_id, label })
  _ = tx.insert_all(locked.shelves(), shelves)
}

data NewClient is Json { client_id: Int }

fn change_client(caller: Caller<Supervisors>, edit tx: Tx, id: Int, new: NewClient) {
  locked = access.lock(edit tx, caller, id)
  client_id = find_client(edit tx, caller, new.client_id)
  locked.give_to(edit tx, client_id)
}

fn list_stocktakes(caller: Caller<Everyone>, paging: owned.Wanted<100>) -> Page<Stocktake> {
  db.page<Stocktake>(access.stocktakes(caller), "id desc", paging.page())
}

pub data Plan is Json, Row {
  id: Int,
  name: Text,
  goods: Text,
  shelves: Shelves,
  required_sample: Shelves,
}

pub fn plans(edit tx: Tx, seen: Seen) -> List<Plan> {
  tx.all<Plan>("select * from {seen.departments()} order by id")
}

data Layout is Json { stocktake: Flat<Stocktake>, departments: List<Plan> }

fn show_stocktake(caller: Caller<Everyone>, edit tx: Tx, id: Int) -> Layout {
  seen = access.see(edit tx, caller, id)
  Layout { stocktake: Flat(seen.stocktake), departments: plans(edit tx, seen) }
}
