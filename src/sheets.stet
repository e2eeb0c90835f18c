// Drafters add a project's sheets, and correct their numbers and titles.
import error
import json { Json }
import sql { Row }
import server/db { Page, Tx }
import server/http { Created }
import server/row_ids { Id }
import server/verbs { Verbs }
import ./access { Drafter, Identity, Office, Revisions, Sheets }
import ./fields { Name, Paging, SheetNumber }

pub fn add_routes(edit router: http.Router<Identity>) {
  router.change("POST /projects/:project/sheets", add_sheet)
  router.query("GET /projects/:project/sheets", list_sheets)
  router.query("GET /projects/:project/sheets/:sheet", show_sheet)
  router.change("PATCH /projects/:project/sheets/:sheet", correct_sheet)
}

data NewSheet is Json { number: SheetNumber, title: Name }

data Correction { number: SheetNumber?, title: Name? }
  where number is not none or title is not none, "must have a number or a title"

Correction is Json { null_is_none = false }

// The last three are none until a revision has been approved.
pub data Sheet is Row {
  id: Id<Sheets>,
  number: Text,
  title: Text,
  current_revision_id: Id<Revisions>?,
  current_sequence: Int?,
  current_label: Text?,
}

pub Sheet is Json { writes_null = true }

// Each sheet with its current revision, which is the latest that has been approved. planning.stet
// says why its check is found by a subquery, and not a join.
pub fn with_current(office: Office) -> sql.Rows<Sheet> {
  """
    select sheet.id, sheet.number, sheet.title, latest.id as current_revision_id,
      latest.sequence as current_sequence, latest.label as current_label
    from {access.sheets(office)}
    left join lateral (
      select revision.id, revision.sequence, revision.label
      from {access.revisions(office)}
      where revision.sheet_id = sheet.id and 'approved' = (
        select verdict from {access.checks(office)} where revision_check.revision_id = revision.id)
      order by revision.sequence desc limit 1
    ) latest on true
    """
}

fn add_sheet(drafter: Drafter, edit tx: Tx, new: NewSheet) -> Created<Sheet> {
  id = tx.execute_one<Id<Sheets>>("""
    insert into {access.editable_sheets(drafter)} (number, title) values ({new.number}, {new.title})
    on conflict (project_id, number) do nothing returning id
    """)
    else fail number_taken()
  Created(show_sheet(drafter.office, edit tx, id))
}

// The drafter holds the project's lock, so nobody takes the number or makes another correction
// between these reads and the commit. Issued transmittals have their own copies of both fields.
fn correct_sheet(drafter: Drafter, edit tx: Tx, sheet: Id<Sheets>, new: Correction) -> Sheet {
  office = drafter.office
  before = show_sheet(office, edit tx, sheet)
  number: Text = new.number else before.number
  title: Text = new.title else before.title
  holder = tx.one<Id<Sheets>>("select id from {access.sheets(office)} where number = {number}")
  if holder is some(id) and id != sheet { fail number_taken() }

  tx.must_change("""
    update {access.editable_sheets(drafter)} set number = {number}, title = {title}
    where id = {sheet}
    """)
  show_sheet(office, edit tx, sheet)
}

fn number_taken() -> error.Error {
  error.conflict("Another sheet has that number.", code: "number_taken")
}

fn list_sheets(office: Office, edit tx: Tx, paging: Paging) -> Page<Sheet> {
  tx.page<Sheet>(with_current(office), "number", paging.page())
}

pub fn show_sheet(office: Office, edit tx: Tx, sheet: Id<Sheets>) -> Sheet {
  error.found(tx.find<Sheet>(with_current(office), sheet))
}

pub fn check_sheets(office: Office, edit tx: Tx, ids: [Int]) {
  known = tx.all<Int>("select id from {access.sheets(office)} where id = any({ids})")
  if ids.first_where(id => not known.has(id)) is some(id) {
    fail error.new(422, "This project has no sheet {id}.", code: "unknown_sheet")
  }
}

pub data Current is Row { id: Int, number: Text, current_revision_id: Int, current_label: Text }
pub type CurrentSheets { by_id: Map<Int, Current> }

// Leaves out a sheet with no approved revision, which can't have been sent.
pub fn find_current(office: Office, edit tx: Tx, ids: [Int]) -> CurrentSheets {
  found = tx.all<Current>("""
    select id, number, current_revision_id, current_label from {with_current(office)} sheet
    where id = any({ids}) and current_revision_id is not null and current_label is not null
    """)
  CurrentSheets { by_id: Map.of(found, sheet => (sheet.id, sheet)) }
}

pub fn CurrentSheets.of_sent_sheet(self, id: Int) -> read Current {
  @by_id.get(id) else panic("a sheet that was sent has a current revision")
}
