// Who is calling, and which rows they may reach. A statement takes each table from one of these
// functions, so a handler can't forget the rule.

import error
import json { Json }
import keys
import sql { Row }
import time { Date }
import server/auth
import server/db { Tx }
import server/http { SignedIn, Staff }
import server/tables
import server/verbs { NoDatabase }
import ./tally { Kind, Units }
import ./verdict { Tolerance }

// ## Callers

// The library knows a role by its number, and takes the last of these for its `Staff`.
pub type Role = client | counter | auditor | supervisor | admin
pub Role is Json
pub Role is Row

// The first migration adds this account.
const admin_id: Str = "1"

data TokenOwner is Row { id: Int, role: Role }

// The admin's token is a setting. Every other is stored, as its hash.
pub fn sign_in(request: http.SignInRequest, admin_token: keys.Key) -> auth.SignIn<Text> {
  proof = auth.verify_key("ADMIN_TOKEN", request.bearer(), admin_token) catch e {
    return auth.key_unavailable(e)
  }

  if proof is not none {
    return auth.by_proof_lookup(proof, _ => :found(copy admin_id, Int(Role.admin)))
  }

  auth.by_hash(request.bearer(), hash => {
    owner = Accounts.whole().find_by_token<TokenOwner>("token_hash", hash) else return :unknown
    :found("{owner.id}", Int(owner.role))
  })
}

// Anyone who is signed in with one of the roles that `R` allows.
pub check Caller<R> { pub id: Int, pub role: Role }

pub trait Roles { const allowed: List<Role> }

pub Caller<R: Roles> is verbs.Caller<Text> {
  checks = Role.all.filter(role => not R.allowed.has(role)).map(role => role.name)

  fn admit(take by: SignedIn<Text>, _given: (), edit _tx: NoDatabase) -> Caller<R> {
    role = Role.all[by.role]
    if not R.allowed.has(role) { fail error.forbidden() }
    Caller { id: by.id.to_int() else panic("sign_in gives an account's id"), role }
  }
}

pub type Everyone {}
pub Everyone is Roles { allowed = [:client, :counter, :auditor, :supervisor, :admin] }

pub type Supervisors {}
pub Supervisors is Roles { allowed = [:supervisor, :admin] }

pub type Counters {}
pub Counters is Roles { allowed = [:counter] }

pub type Auditors {}
pub Auditors is Roles { allowed = [:auditor] }

pub type Reviewers {}
pub Reviewers is Roles { allowed = [:client, :supervisor, :admin] }

pub type Ranked {}
pub Ranked is Roles { allowed = [:counter, :supervisor, :admin] }

pub type Crew {}
pub Crew is Roles { allowed = [:counter, :auditor, :supervisor, :admin] }

// ## Accounts

pub type Accounts {}

// A role never changes, so nobody can audit a shelf that they counted.
Accounts is tables.Shared {
  name = "account"
  fixed = ["role"]
}

// The admin's own row is left out, so that it can't be given a second token.
pub fn managed_accounts(_: Staff<Text>) -> sql.Writable<Accounts, sql.Everyone> {
  Accounts.rows().where("role <> 'admin'")
}

pub fn accounts(_: Caller<Supervisors>) -> sql.Rows<Accounts> {
  Accounts.rows().where("role <> 'admin'").read_only()
}

// ## Stocktakes

pub data Stocktake is Row {
  id: Int,
  store: Text,
  day: Date,
  client_id: Int,
  tolerance_percent: Tolerance,
  with_margin: Bool,
  accepted_at: Moment?,
  widenings: Int = 0,
}

// Only the summary shows `widenings`.
pub Stocktake is Json {
  writes_null = true
  skip widenings
}

pub type Stocktakes {}

Stocktakes is tables.Shared {
  name = "stocktake"
  fixed = ["tolerance_percent", "with_margin"]
}

pub type Departments {}

Departments is tables.Shared {
  name = "department"
  fixed = ["shelves"]
}

pub type Shelves {}

Shelves is tables.Shared {
  name = "shelf"
  fixed = ["department_id"]
}

pub type Counts {}

Counts is tables.Shared {
  name = "shelf_count"
  fixed = ["shelf_id", "counter_id", "seconds"]
}

pub type Recounts {}

Recounts is tables.Shared {
  name = "recount"
  fixed = ["count_id", "kind"]
}

// A client sees their own stores, and the crew sees them all.
pub fn stocktakes<R>(caller: Caller<R>) -> sql.Rows<Stocktakes> {
  rows = Stocktakes.rows().read_only()
  if caller.role == :client { rows.where("client_id = {caller.id}") } else { rows }
}

pub fn new_stocktakes(_: Caller<Supervisors>) -> sql.Writable<Stocktakes, sql.Everyone> {
  Stocktakes.rows().restrict_to("accepted_at is null")
}

// A stocktake that the caller may read.
pub check Seen { pub stocktake: Stocktake }

pub fn see<R>(edit tx: Tx, caller: Caller<R>, id: Int) -> Seen {
  Seen { stocktake: error.found(tx.find<Stocktake>(stocktakes(caller), id)) }
}

pub fn Seen.departments(self) -> sql.Rows<Departments> {
  Departments.rows().where("stocktake_id = {@stocktake.id}").read_only()
}

pub fn Seen.shelves(self) -> sql.Rows<Shelves> {
  Shelves.rows().where("stocktake_id = {@stocktake.id}").read_only()
}

// The counts that stand. Those from before a department's restart leave the store's figures.
pub fn Seen.counts(self) -> sql.Rows<Counts> {
  Counts.rows().where("stocktake_id = {@stocktake.id} and not is_superseded").read_only()
}

pub fn Seen.superseded_counts(self) -> sql.Rows<Counts> {
  Counts.rows().where("stocktake_id = {@stocktake.id} and is_superseded").read_only()
}

pub fn Seen.recounts(self) -> sql.Rows<Recounts> {
  Recounts.rows().where("stocktake_id = {@stocktake.id}").read_only()
}

// The counts that were drawn, and still need their random recount. A counter is shown none, or they
// could tidy just those shelves to match their figures.
pub fn Seen.counts_to_recount(self, caller: Caller<Crew>) -> sql.Rows<Counts> {
  if caller.role == :counter { return @counts().where("false") }
  @counts().where("""
    shelf_count.is_drawn and shelf_count.id not in (
      select recount.count_id from {@recounts()} where recount.kind = 'random')
    """)
}

// `first_units` is none until the recount is amended.
pub data StoredRecount is Row {
  id: Int,
  count_id: Int,
  auditor_id: Int,
  kind: Kind,
  units: Units,
  first_units: Units?,
}

const recount_columns: Sql = "id, count_id, auditor_id, kind, units, first_units"

pub fn Seen.recounts_of(self, count_ids: [Int]) -> sql.Rows<StoredRecount> {
  "select {recount_columns} from {@recounts()} where count_id = any({count_ids})"
}

// Picks out one count's recounts. Only the index on (count_id, id) gives this order. With `=`,
// Postgres may go through all recounts by id, if it has seen that most are of one count.
const newest_first: Sql = """
  where recount.count_id between shelf_count.id and shelf_count.id
  order by recount.count_id desc, recount.id desc
  """

// The random recount and the latest one of each count that stands. No other affects a figure
// (`tally.two_recounts_decide`).
pub fn Seen.deciding_recounts(self) -> sql.Rows<StoredRecount> {
  """
    select found.* from {@counts()}, lateral (
      select * from (select {recount_columns} from {Recounts.rows()} {newest_first} limit 1) latest
        where latest.kind <> 'random'
      union all select {recount_columns} from {Recounts.rows()}
        where recount.count_id = shelf_count.id and recount.kind = 'random') found
    """
}

pub fn Seen.latest_recounts(self, count_id: Int, most: Int) -> sql.Rows<StoredRecount> {
  """
    select found.* from {@counts()}, lateral (
      select {recount_columns} from {Recounts.rows()} {newest_first} limit {most}) found
    where shelf_count.id = {count_id}
    """
}

// The random recount of a shelf's current count, if it has one.
pub fn Seen.random_recount(self, shelf_id: Int) -> sql.Rows<StoredRecount> {
  """
    select {recount_columns} from {Recounts.rows()}
    where recount.kind = 'random' and recount.count_id = (
      select shelf_count.id from {@counts()} where shelf_count.shelf_id = {shelf_id})
    """
}

// The store's oldest recount that meets the condition, if any does. It may be of a count that has
// since been superseded.
pub fn Seen.first_recount(self, condition: sql.Where<Recounts>) -> sql.Rows<StoredRecount> {
  """
    select {recount_columns} from {Recounts.rows().where(condition)}
    where stocktake_id = {@stocktake.id} order by id limit 1
    """
}

// A stocktake that this transaction has locked, and that hasn't been accepted. Its rows can only be
// written through this, so its writers take turns, and what one of them has checked is still true
// when it commits.
pub check Locked { pub seen: Seen }

pub fn lock<R>(edit tx: Tx, caller: Caller<R>, id: Int) -> Locked {
  // It holds the row that was read under the lock, which was still open then.
  claim if succeeds {
    caller.role != :client
      and result.seen.stocktake.accepted_at is none
      and any Tx.find_for_update<Stocktake>(_, _, _) returned found {
        found == some(result.seen.stocktake)
      }
  }

  if caller.role == :client { fail error.forbidden() }
  stocktake = error.found(tx.find_for_update<Stocktake>(Stocktakes.rows(), id))
  if stocktake.accepted_at is not none {
    fail error.conflict("This store's count has been accepted.", code: "already_accepted")
  }

  Locked { seen: Seen { stocktake } }
}

pub fn Locked.stocktake(self) -> sql.Writable<Stocktakes, sql.Everyone> {
  Stocktakes.rows().where("id = {@seen.stocktake.id}")
}

// This doesn't hand out the store's row, with which a widening could also accept it.
pub fn Locked.count_widening(self, edit tx: Tx) {
  tx.must_change(
    "update {Stocktakes.rows()} set widenings = widenings + 1 where id = {@seen.stocktake.id}"
  )
}

// Nor does this.
pub fn Locked.give_to(self, edit tx: Tx, client_id: Int) {
  tx.must_change(
    "update {Stocktakes.rows()} set client_id = {client_id} where id = {@seen.stocktake.id}"
  )
}

pub fn Locked.departments(self) -> sql.Writable<Departments, sql.Everyone> {
  Departments.rows().restrict_to("stocktake_id = {@seen.stocktake.id}")
}

pub fn Locked.shelves(self) -> sql.Writable<Shelves, sql.Everyone> {
  Shelves.rows().restrict_to("stocktake_id = {@seen.stocktake.id}")
}

pub fn Locked.counts(self) -> sql.Writable<Counts, sql.Everyone> {
  Counts.rows().restrict_to("stocktake_id = {@seen.stocktake.id}").where("not is_superseded")
}

pub fn Locked.recounts(self) -> sql.Writable<Recounts, sql.Everyone> {
  Recounts.rows().restrict_to("stocktake_id = {@seen.stocktake.id}")
}

// One recount that's already stored. Its id is taken, so no other can be added through this.
pub fn Locked.recount(self, stored: StoredRecount) -> sql.Writable<Recounts, sql.Everyone> {
  Recounts.rows().restrict_to("stocktake_id = {@seen.stocktake.id} and id = {stored.id}")
}

// ## Standings

// One shelf that someone counted, in any store, with what its latest recount and its random one
// found, if it had them.
pub data Work is Row {
  goods: Text,
  counter_id: Int,
  seconds: Int,
  counted_units: Int,
  latest_units: Int?,
  sampled_units: Int?,
}

pub fn recent_work(_: Caller<Ranked>, period: Duration) -> sql.Rows<Work> {
  """
    select department.goods, shelf_count.counter_id, shelf_count.seconds,
      shelf_count.units as counted_units,
      (select recount.units from {Recounts.rows()} {newest_first} limit 1) as latest_units,
      recount.units as sampled_units
    from {Counts.rows()}
    join {Departments.rows()} on department.id = shelf_count.department_id
    left join {Recounts.rows()} on recount.count_id = shelf_count.id and recount.kind = 'random'
    where shelf_count.counted_at > now() - {period}
    """
}

// A counter can only put a name to their own figures.
pub fn named_counters(caller: Caller<Ranked>) -> sql.Rows<Accounts> {
  rows = Accounts.rows().read_only()
  if caller.role == :counter { rows.where("id = {caller.id}") } else { rows }
}
