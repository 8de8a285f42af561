// The admin adds accounts, and hands out their tokens.
import error
import json { Json }
import sql { Row }
import server/auth
import server/db { Page, Tx }
import server/http { Created, Staff }
import server/owned
import server/row
import server/verbs { Verbs }
import ./access { Caller, Role, Supervisors }

pub fn add_routes(edit router: http.Router<Text>) {
  router.read("GET /accounts", list_accounts)
  router.change("POST /accounts", add_account)

  // A token is never stored, so a retry can't be sent the same one. It gets a new one.
  router.change("POST /accounts/:id/token", replace_token, key: :ignored)

  // A key that's used twice by mistake mustn't leave a token working.
  router.change("DELETE /accounts/:id/token", revoke_token, key: :ignored)
}

pub type Name = Text
  where not it.is_blank() and it.char_count() <= 100, "must have 1 to 100 characters"

data Account is Json, Row { id: Int, name: Text, role: Role }

fn list_accounts(caller: Caller<Supervisors>, paging: owned.Wanted<100>) -> Page<Account> {
  db.page<Account>(access.accounts(caller), "id", paging.page())
}

data NewAccount is Json { name: Name, role: Role }
pub data Added is Json, Row { id: Int }

fn add_account(admin: Staff<Text>, edit tx: Tx, new: NewAccount) -> Created<Added> {
  if new.role == :admin { fail error.bad_request("There is only one admin.") }
  Created(row.required(tx.execute_one<Added>("""
    insert into {access.managed_accounts(admin)} (name, role) values ({new.name}, {new.role})
    returning id
    """)))
}

// The account's last token stops working.
fn replace_token(admin: Staff<Text>, edit tx: Tx, id: Int) -> http.Response {
  token = auth.new_token()
  tx.must_change(
    "update {access.managed_accounts(admin)} set token_hash = {token.hash} where id = {id}"
  )
  http.json_with_token(201, "token", token)
}

fn revoke_token(admin: Staff<Text>, edit tx: Tx, id: Int) {
  tx.must_change("update {access.managed_accounts(admin)} set token_hash = null where id = {id}")
}
