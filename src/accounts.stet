// The administrator adds an account for each person, and hands out their tokens.
import json { Json }
import sql { Row }
import server/auth
import server/db { Page, Tx }
import server/http { Created }
import server/row
import server/row_ids { Id }
import server/verbs { Verbs }
import ./access { Accounts, Admin, Identity }
import ./fields { Name, Paging }

pub fn add_routes(edit router: http.Router<Identity>) {
  router.change("POST /admin/accounts", add_account)
  router.query("GET /admin/accounts", list_accounts)

  // A token is never stored, so a retry can't be sent the same one. It gets a new one.
  router.change("POST /admin/accounts/:account/token", replace_token, key: :ignored)
  router.change("DELETE /admin/accounts/:account/token", revoke_token)
}

data NewAccount is Json { name: Name }
data Account is Json, Row { id: Id<Accounts>, name: Text }

fn add_account(admin: Admin, edit tx: Tx, new: NewAccount) -> Created<Account> {
  Created(
    row.required(
      tx.execute_one<Account>(
        "insert into {access.all_accounts(admin)} (name) values ({new.name}) returning id, name"
      )
    )
  )
}

fn list_accounts(admin: Admin, edit tx: Tx, paging: Paging) -> Page<Account> {
  tx.page<Account>(access.all_accounts(admin), "id", paging.page())
}

// The account's last token stops working.
fn replace_token(admin: Admin, edit tx: Tx, account: Id<Accounts>) -> http.Response {
  token = auth.new_token()
  access.set_token_hash(admin, edit tx, account, token.hash)
  http.json_with_token(201, "token", token)
}

fn revoke_token(admin: Admin, edit tx: Tx, account: Id<Accounts>) {
  access.set_token_hash(admin, edit tx, account, none)
}
