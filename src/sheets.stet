// Drafters add a project's sheets.
import error
import json { Json }
import sql { Row }
import server/db { Page, Tx }
import server/http { Created }
import server/row_ids { Id }
import server/verbs { Verbs }
import ./access { Drafter, Office, Sheets }
import ./fields { Name, Paging, SheetNumber }

pub fn add_routes(edit router: http.Router<Text>) {
  router.change("POST /projects/:project/sheets", add_sheet)
  router.query("GET /projects/:project/sheets", list_sheets)
  router.query("GET /projects/:project/sheets/:sheet", show_sheet)
}

data NewSheet is Json { number: SheetNumber, title: Name }
pub data Sheet is Json, Row { id: Id<Sheets>, number: Text, title: Text }

fn add_sheet(drafter: Drafter, edit tx: Tx, new: NewSheet) -> Created<Sheet> {
  added = tx.execute_one<Sheet>("""
    insert into {access.new_sheets(drafter)} (number, title) values ({new.number}, {new.title})
    on conflict (project_id, number) do nothing returning id, number, title
    """)
  Created(added else fail error.conflict("Another sheet has that number.", code: "number_taken"))
}

fn list_sheets(office: Office, edit tx: Tx, paging: Paging) -> Page<Sheet> {
  tx.page<Sheet>(access.sheets(office), "number", paging.page())
}

pub fn show_sheet(office: Office, edit tx: Tx, sheet: Id<Sheets>) -> Sheet {
  error.found(tx.find<Sheet>(access.sheets(office), sheet))
}
