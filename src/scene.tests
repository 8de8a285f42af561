// Helpers for the tests that run the real server beside an empty database.
import json
import keys { FakeKeys }
import sql
import server/db { Schema, Tx }
import server/row
import server/scenarios { Reply, TestClient, as_user }
import server/test_db
import ./database
import ./estimate { Percent }
import ./main

const admin_token: Str = "the admin's token for tests"

// The test database accepts any client, so its password is empty.
pub fn server_keys() -> FakeKeys {
  FakeKeys.with_keys([("DATABASE_URL", "".bytes), ("ADMIN_TOKEN", admin_token.bytes)])
}

pub fn with_server(scene: fn()) { test_db.run(main.main, database.Migrations.steps, scene) }

fn with_token(name: Str, token: Str) -> TestClient {
  as_user(name).with_header("authorization", "Bearer {token}")
}

pub fn admin() -> TestClient { with_token("admin", admin_token) }

pub fn open_account(name: Str, role: Str) -> Int {
  admin().post("/accounts", json.object().put("name", name).put("role", role).finish()).int_at("id")
}

pub fn signed_in(name: Str, id: Int) -> TestClient {
  with_token(name, admin().post("/accounts/{id}/token", "").text_at("token"))
}

pub fn hire(name: Str, role: Str) -> TestClient { signed_in(name, open_account(name, role)) }

pub data Crew {
  sue: TestClient,
  ann: TestClient,
  al: TestClient,
  client: TestClient,
  client_id: Int,
}

// Sue supervises, Ann counts and Al audits.
pub fn hire_crew() -> Crew {
  client_id = open_account("acme", "client")
  Crew {
    sue: hire("sue", "supervisor"),
    ann: hire("ann", "counter"),
    al: hire("al", "auditor"),
    client: signed_in("acme", client_id),
    client_id,
  }
}

// Its shelves are labeled with its name and a number from 1.
pub fn department(name: Str, shelves: Size, required_sample: Int, goods: Str = "grocery") -> Text {
  json.object()
    .put("name", name)
    .put("goods", goods)
    .put("required_sample", required_sample)
    .put("shelves", List.filled_by(shelves, i => "{name}{i + 1}"))
    .finish()
}

pub fn layout(
  client_id: Int,
  departments: [Text],
  store: Str = "High Street",
  tolerance: Percent = 2,
) -> Text {
  `{"day":"2027-03-01",`
    + "\"tolerance_percent\":{tolerance},"
    + "\"store\":\"{store}\",\"client_id\":{client_id},\"departments\":[{departments.join(",")}]}"
}

// Returns the path of a new stocktake, whose tolerance is in percent.
pub fn Crew.begin(self, departments: [Text], tolerance: Percent = 2) -> Text {
  added = @sue.post("/stocktakes", layout(@client_id, departments, tolerance: tolerance))
  "/stocktakes/{added.int_at("id")}"
}

pub fn asking_for_margin(layout: Str) -> Text { `{"with_margin":true,` + layout[1..] }

pub fn Crew.begin_with_margin(self, departments: [Text], tolerance: Percent) -> Text {
  body = asking_for_margin(layout(@client_id, departments, tolerance: tolerance))
  "/stocktakes/{@sue.post("/stocktakes", body).int_at("id")}"
}

pub fn is_refused(reply: Reply, code: Str) -> Bool {
  reply.status() == 409 and reply.text_at("code") == code
}

pub fn added_id(reply: Reply) -> Int {
  expect reply.status() == 201
  reply.int_at("id")
}

// Sends a statement straight to the database, as a faulty route or another program might. Returns
// how many rows it wrote.
pub fn write_directly(statement: sql.Statement) -> Int {
  with db.Pool = db.new_pool(), db.Db = test_db.of_scene() { db.execute(statement) }
}

// Whether Postgres refuses such a write, and names this rule as the reason.
pub fn breaks_rule(rule: Str, statement: sql.Statement) -> Bool {
  _ = write_directly(statement) catch e { return "{e.detail()}".contains(rule) }
  false
}

pub fn count(counter: TestClient, path: Str, shelf: Str, units: Int, seconds: Int = 60) -> Reply {
  body = json.object().put("shelf", shelf).put("units", units).put("seconds", seconds).finish()
  counter.post("{path}/counts", body)
}

// Submits the same figure for each of a department's shelves.
pub fn count_all(counter: TestClient, path: Str, name: Str, shelves: Int, units: Int) {
  for number in 1..=shelves {
    expect count(counter, path, "{name}{number}", units).status() == 201
  }
}

pub fn amend_count(counter: TestClient, path: Str, shelf: Str, units: Int) -> Reply {
  counter.post("{path}/amendments", json.object().put("shelf", shelf).put("units", units).finish())
}

pub fn Crew.labels(self, path: Str, status: Str) -> List<Text> {
  reply = @al.get("{path}/shelves?status={status}")
  var labels = List<Text>()
  for i in 0..reply.int_at("items.size") { labels.push(reply.text_at("items.{i}.label")) }
  labels
}

pub fn recount(auditor: TestClient, path: Str, shelf: Str, kind: Str, units: Int) -> Reply {
  body = json.object().put("shelf", shelf).put("kind", kind).put("units", units).finish()
  auditor.post("{path}/recounts", body)
}

pub fn Crew.recount(self, path: Str, shelf: Str, kind: Str, units: Int) -> Reply {
  recount(@al, path, shelf, kind, units)
}

pub fn amend_recount(auditor: TestClient, path: Str, shelf: Str, units: Int) -> Reply {
  body = json.object().put("shelf", shelf).put("units", units).finish()
  auditor.post("{path}/recount-amendments", body)
}

// Al finds this many units on each shelf that has been drawn.
pub fn Crew.audit(self, path: Str, units: Int) {
  for label in @labels(path, "to_recount") {
    expect @recount(path, label, "random", units).status() == 201
  }
}

// Al finds these figures on suspicion, one on each of the first shelves that are done.
pub fn Crew.suspect_others(self, path: Str, found: [Int]) {
  shelves = @labels(path, "done")
  for i, units in found {
    expect @recount(path, shelves[i], "suspicion", units).status() == 201
  }
}

pub fn Crew.accept(self, path: Str) -> Reply { @sue.post("{path}/acceptance", "") }

pub fn Crew.widen(self, path: Str) -> Reply { @sue.post("{path}/widening", "") }

pub fn restart(supervisor: TestClient, path: Str, department_id: Int) -> Reply {
  supervisor.post("{path}/departments/{department_id}/restart", "")
}

pub fn Crew.restart(self, path: Str, department_id: Int) -> Reply {
  restart(@sue, path, department_id)
}

// The caller tries each of a supervisor's decisions, and is forbidden.
pub fn expect_decisions_forbidden(caller: TestClient, path: Str) {
  for action in ["acceptance", "widening"] {
    expect caller.post("{path}/{action}", "").status() == 403
  }

  expect restart(caller, path, department_id: 1).status() == 403
}

pub fn give(supervisor: TestClient, path: Str, client_id: Int) -> Reply {
  supervisor.post("{path}/client", json.object().put("client_id", client_id).finish())
}

// Adds a store whose shelves are all counted and sampled, more quickly than the routes could.
pub fn add_store(id: Int, departments: Int, shelves: Int) {
  _ = db.execute("""
    insert into stocktake (store, day, client_id, tolerance_percent)
    values ('High Street', current_date, 1, 2)
    """)
  _ = db.execute("""
    insert into department (stocktake_id, name, goods, shelves, required_sample)
    select {id}, 'D' || n, 'grocery', {shelves}, {shelves} from generate_series(1, {departments}) n
    """)
  _ = db.execute("""
    insert into shelf (stocktake_id, department_id, label)
    select stocktake_id, id, name || '-' || n from department, generate_series(1, {shelves}) n
    where stocktake_id = {id} order by id
    """)
  _ = db.execute("""
    insert into shelf_count
      (stocktake_id, department_id, shelf_id, counter_id, units, seconds, is_drawn)
    select stocktake_id, department_id, id, 1, 100, 60, true from shelf where stocktake_id = {id}
    """)
  _ = db.execute("""
    insert into recount (stocktake_id, count_id, auditor_id, kind, units)
    select stocktake_id, id, 1, 'random', 100 from shelf_count where stocktake_id = {id}
    """)
}

pub fn rows_read(edit tx: Tx) -> Int {
  row.required(
    tx.one<Int>("select sum(seq_tup_read + idx_tup_fetch)::bigint from pg_stat_xact_user_tables")
  )
}

// Pearson's chi-squared test of 10 or 20 outcomes that should be equally likely. With these limits,
// a fair draw fails it about once in a million tries.
pub fn is_even(tallies: [Int]) -> Bool {
  require tallies.size is 10 | 20

  limit = if tallies.size == 10 { 45 } else { 65 }
  expected = tallies.sum() / tallies.size
  tallies.sum(seen => (seen - expected).pow(2)) < limit * expected
}

expect is_even([100; 10]) and not is_even([170, 30, 100, 100, 100, 100, 100, 100, 100, 100])
