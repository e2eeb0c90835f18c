// The administrator adds an account for each person.
import json { Json }
import sql { Row }
import server/db { Tx }
import server/http { Created }
import server/row
import server/row_ids { Id }
import server/verbs { Verbs }
import ./access { Accounts, Admin }
import ./fields { Name }

pub fn add_routes(edit router: http.Router<Text>) {
  router.change("POST /admin/accounts", add_account)
}

data NewAccount is Json { name: Name }
data Account is Json, Row { id: Id<Accounts>, name: Text }

fn add_account(admin: Admin, edit tx: Tx, new: NewAccount) -> Created<Account> {
  Created(
    row.required(
      tx.execute_one<Account>(
        "insert into {access.all_accounts(admin)} (name) values ({new.name}) returning id, name"
      )
    )
  )
}
