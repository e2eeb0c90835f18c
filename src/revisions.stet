// Drafters register a sheet's revisions. A revision names its drawing file by location and digest.
// The file stays in the office's own store, and this server never fetches it.
import error
import json { Json }
import sql { Row }
import server/db { Page, Tx }
import server/http { Created }
import server/row_ids { Id }
import server/verbs { Verbs }
import ./access { Drafter, Identity, Office, Revisions, Sheets }
import ./fields { FileLocation, Label, Paging, Remark, Sha256 }
import ./planning { by_key, own_step }
import ./rules { Standing, Status, Verdict }
import ./sheets { Sheet }

pub fn add_routes(edit router: http.Router<Identity>) {
  router.change("POST /projects/:project/sheets/:sheet/revisions", register)
  router.query("GET /projects/:project/sheets/:sheet/revisions", list_history)
  router.query("GET /projects/:project/revisions/:revision", show_revision)
  router.query("GET /projects/:project/pending-revisions", list_pending)
}

data NewRevision is Json {
  label: Label,
  description: Remark = "",
  file_location: FileLocation,
  file_sha256: Sha256,
}

data Stored is Row {
  standing: Standing,
  label: Text,
  description: Text,
  file_location: Text,
  file_sha256: Text,
  registered_at: Moment,
  checker_id: Int?,
  comment: Text?,
  checked_at: Moment?,
}

const stored_columns: Sql = """
  revision.id, sheet_id, author_id, sequence, verdict, current_sequence, label, description,
  file_location, file_sha256, registered_at, checker_id, comment, checked_at
  """

// This is for finding revisions by id. It may search a sheet's history again for each of them.
fn stored(office: Office) -> sql.Rows<Stored> {
  """
    select {stored_columns}
    from {access.revisions(office)}
    join lateral (
      select * from {sheets.with_current(office)} sheet where sheet.id = revision.sheet_id {by_key}
    ) sheet on true
    left join lateral (
      select * from {access.checks(office)} where revision_check.revision_id = revision.id {by_key}
    ) revision_check on true
    """
}

// This is for lists. It finds each sheet's current revision just once.
fn stored_under(office: Office, chosen: sql.Rows<Sheet>) -> sql.Rows<Stored> {
  """
    select {stored_columns}
    from (select id, current_sequence from {chosen} sheet {own_step}) sheet
    join lateral (
      select * from {access.revisions(office)} where revision.sheet_id = sheet.id {own_step}
    ) revision on true
    left join lateral (
      select * from {access.checks(office)} where revision_check.revision_id = revision.id {by_key}
    ) revision_check on true
    """
}

pub fn find_standing(office: Office, edit tx: Tx, revision: Id<Revisions>) -> Standing? {
  tx.find<Standing>(stored(office), revision)
}

// Leaves out any that aren't in the project.
pub fn find_standings(office: Office, edit tx: Tx, ids: [Int]) -> List<Standing> {
  tx.all<Standing>("""
    select revision.id, sheet_id, author_id, sequence, verdict, current_sequence
    from unnest({ids}::bigint[]) wanted (id)
    join lateral (
      select * from {stored(office)} revision where revision.id = wanted.id {by_key}
    ) revision on true
    """)
}

// Everyone who registered an earlier revision of the same sheet with the same file, whatever became
// of it.
pub fn find_earlier_authors(office: Office, edit tx: Tx, revision: Standing) -> List<Int> {
  tx.all<Int>("""
    select distinct earlier.author_id from {access.revisions(office)} earlier
    where earlier.sheet_id = {revision.sheet_id} and earlier.sequence < {revision.sequence}
      and earlier.file_sha256
        = (select file_sha256 from {access.revisions(office)} where id = {revision.id})
    """)
}

// The last four are none until it has been checked.
pub data Revision {
  id: Id<Revisions>,
  sheet_id: Int,
  sequence: Int,
  label: Text,
  status: Status,
  description: Text,
  file_location: Text,
  file_sha256: Text,
  author_id: Int,
  registered_at: Moment,
  verdict: Verdict?,
  checker_id: Int?,
  comment: Text?,
  checked_at: Moment?,
}

pub Revision is Json { writes_null = true }

fn Stored.view(self) -> Revision {
  Revision {
    id: Id<Revisions>(@standing.id),
    sheet_id: @standing.sheet_id,
    sequence: @standing.sequence,
    label: @label,
    status: @standing.status(),
    description: @description,
    file_location: @file_location,
    file_sha256: @file_sha256,
    author_id: @standing.author_id,
    registered_at: @registered_at,
    verdict: @standing.verdict,
    checker_id: @checker_id,
    comment: @comment,
    checked_at: @checked_at,
  }
}

fn view_page(page: Page<Stored>) -> Page<Revision> {
  Page { items: page.items.map(revision => revision.view()), next: page.next }
}

fn register(
  drafter: Drafter,
  edit tx: Tx,
  sheet: Id<Sheets>,
  new: NewRevision,
) -> Created<Revision> {
  _ = sheets.show_sheet(drafter.office, edit tx, sheet)
  last = tx.one<Int>("""
    select sequence from {access.revisions(drafter.office)} where sheet_id = {sheet}
    order by sequence desc limit 1
    """)
    else 0
  id = tx.execute_one<Id<Revisions>>("""
    insert into {access.new_revisions(drafter)}
      (sheet_id, sequence, label, description, file_location, file_sha256)
    values
      ({sheet}, {last + 1}, {new.label}, {new.description}, {new.file_location}, {new.file_sha256})
    on conflict (project_id, sheet_id, label) do nothing returning id
    """)
    else fail error.conflict("The sheet has a revision with that label.", code: "label_taken")
  Created(show_revision(drafter.office, edit tx, id))
}

fn list_history(office: Office, edit tx: Tx, sheet: Id<Sheets>, paging: Paging) -> Page<Revision> {
  _ = sheets.show_sheet(office, edit tx, sheet)
  history = stored_under(office, sheets.with_current(office).where("id = {sheet}"))
  view_page(tx.page<Stored>(history, "sequence", paging.page()))
}

// The revisions that are waiting for a check, oldest first.
fn list_pending(office: Office, edit tx: Tx, paging: Paging) -> Page<Revision> {
  pending = stored_under(office, sheets.with_current(office))
    .where("verdict is null and sequence > coalesce(current_sequence, 0)")
  view_page(tx.page<Stored>(pending, "id", paging.page()))
}

pub fn show_revision(office: Office, edit tx: Tx, revision: Id<Revisions>) -> Revision {
  error.found(tx.find<Stored>(stored(office), revision)).view()
}
