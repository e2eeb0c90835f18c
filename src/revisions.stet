// Drafters register a sheet's revisions. A revision names its drawing file by location and digest.
// The file stays in the office's own store, and this server never fetches it.
import error
import json { Json }
import sql { Row }
import server/db { Page, Tx }
import server/http { Created }
import server/row_ids { Id }
import server/verbs { Verbs }
import ./access { Accounts, Drafter, Office, Revisions, Sheets }
import ./fields { FileLocation, Label, Paging, Remark, Sha256 }
import ./sheets

pub fn add_routes(edit router: http.Router<Text>) {
  router.change("POST /projects/:project/sheets/:sheet/revisions", register)
  router.query("GET /projects/:project/sheets/:sheet/revisions", list_history)
  router.query("GET /projects/:project/revisions/:revision", show_revision)
}

data NewRevision is Json {
  label: Label,
  description: Remark = "",
  file_location: FileLocation,
  file_sha256: Sha256,
}

data Revision is Json, Row {
  id: Id<Revisions>,
  sheet_id: Id<Sheets>,
  sequence: Int,
  label: Text,
  description: Text,
  file_location: Text,
  file_sha256: Text,
  author_id: Id<Accounts>,
  registered_at: Moment,
}

fn register(
  drafter: Drafter,
  edit tx: Tx,
  sheet: Id<Sheets>,
  new: NewRevision,
) -> Created<Revision> {
  _ = sheets.show_sheet(drafter.office, edit tx, sheet)
  last = tx.one<Int>("""
    select sequence from {access.revisions(drafter.office)} where sheet_id = {sheet}
    order by sequence desc limit 1
    """)
    else 0
  id = tx.execute_one<Id<Revisions>>("""
    insert into {access.new_revisions(drafter)}
      (sheet_id, sequence, label, description, file_location, file_sha256)
    values
      ({sheet}, {last + 1}, {new.label}, {new.description}, {new.file_location}, {new.file_sha256})
    on conflict (project_id, sheet_id, label) do nothing returning id
    """)
    else fail error.conflict("The sheet has a revision with that label.", code: "label_taken")
  Created(show_revision(drafter.office, edit tx, id))
}

fn list_history(office: Office, edit tx: Tx, sheet: Id<Sheets>, paging: Paging) -> Page<Revision> {
  _ = sheets.show_sheet(office, edit tx, sheet)
  tx.page<Revision>(access.revisions(office).where("sheet_id = {sheet}"), "sequence", paging.page())
}

fn show_revision(office: Office, edit tx: Tx, revision: Id<Revisions>) -> Revision {
  error.found(tx.find<Revision>(access.revisions(office), revision))
}
