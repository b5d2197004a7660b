// The admin adds accounts, and hands out their tokens.
import error
import json { Json }
import sql { Row }
import server/auth
import server/db { Page, Tx }
import server/http { Created, Staff }
import server/owned
import server/row
import server/verbs { Verbs }
import ./access { Role }
import ./offices

pub fn add_routes(edit router: http.Router<Text>) {
  router.read("GET /accounts", list_accounts)
  router.change("POST /accounts", add_account)

  // A token is never stored, so a retry can't be sent the same one. It gets a new one.
  router.change("POST /accounts/:id/token", replace_token, key: :ignored)
  router.change("DELETE /accounts/:id/token", revoke_token)
}

data Account is Json, Row { id: Int, name: Text, role: Role, office_id: Int? }

fn list_accounts(admin: Staff<Text>, paging: owned.Wanted<100>) -> Page<Account> {
  db.page<Account>(access.accounts(admin).read_only(), "id", paging.page())
}

type Name = Text where 1 <= it.char_count() <= 100

data NewAccount is Json { name: Name, role: Role, office_id: Int? }
data Added is Json, Row { id: Int }

fn add_account(admin: Staff<Text>, edit tx: Tx, new: NewAccount) -> Created<Added> {
  if (new.role == :clerk) != (new.office_id is not none) {
    fail error.bad_request("A clerk needs an office_id, and nobody else has one.")
  }

  if new.office_id is some(office_id) { offices.require_known(edit tx, [office_id]) }
  Created(row.required(tx.execute_one<Added>("""
    insert into {access.accounts(admin)} (name, role, office_id)
    values ({new.name}, {new.role}, {new.office_id}) returning *
    """)))
}

// The account's last token stops working. `must_change` fails with 404 if no row matches.
fn replace_token(admin: Staff<Text>, edit tx: Tx, id: Int) -> http.Response {
  require_stored_token(id)
  token = auth.new_token()
  tx.must_change("update {access.accounts(admin)} set token_hash = {token.hash} where id = {id}")
  http.json_with_token(201, "token", token)
}

// The account stays, since its scans name it.
fn revoke_token(admin: Staff<Text>, edit tx: Tx, id: Int) {
  require_stored_token(id)
  tx.must_change("update {access.accounts(admin)} set token_hash = null where id = {id}")
}

fn require_stored_token(id: Int) {
  if id == access.admin_id {
    fail error.conflict(
      "To end this account's token, change ADMIN_TOKEN and restart the server.",
      code: "token_is_a_setting",
    )
  }
}
