// Says who can be sent a package, which is whoever holds the recipient's role now.
import error
import sql
import server/db { Tx }
import ./access { Members, Office }

fn recipients(office: Office) -> sql.Rows<Members> { access.members(office).where("recipient") }

pub fn find_all(office: Office, edit tx: Tx) -> List<Int> {
  tx.all<Int>("select account_id from {recipients(office)}")
}

pub fn check_each(office: Office, edit tx: Tx, ids: [Int]) {
  known = tx.all<Int>("select account_id from {recipients(office)} where account_id = any({ids})")
  if ids.first_where(id => not known.has(id)) is some(id) {
    fail error.new(422, "Account {id} isn't a recipient in this project.", code: "not_a_recipient")
  }
}
