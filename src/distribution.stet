// Shows the office who lacks which sheet.
import json { Json }
import sql { Row }
import server/db { Page, Tx }
import server/http
import server/row_ids { Id }
import server/verbs { Verbs }
import ./access { AccountName, Accounts, Identity, Office }
import ./fields { Paging }
import ./line_states { LineState, State }
import ./planning { by_key }
import ./recipients
import ./sheets

pub fn add_routes(edit router: http.Router<Identity>) {
  router.query("GET /projects/:project/distribution", list_lines)
}

data Line is Json, Row {
  recipient_id: Int,
  recipient_name: Text,
  sheet_id: Int,
  sheet_number: Text,
  current_revision_id: Int,
  current_label: Text,
  transmittal_id: Int,
  sent_label: Text,
  state: State,
}

data Filter is http.Query { recipient_id: Int?, sheet_id: Int?, state: State? }

// All of its queries see the database as it was at one moment.
fn list_lines(office: Office, edit tx: Tx, filter: Filter, paging: Paging) -> Page<Line> {
  first = first_person(office, edit tx, paging) else return Page { items: [], next: none }
  var people = recipients.find_all(office, edit tx).filter(id => id >= first)
  if filter.recipient_id is some(wanted) { people.retain(id => id == wanted) }

  var chosen = line_states.for_people(office, people)
  if filter.sheet_id is some(id) { chosen = chosen.where("sheet_id = {id}") }
  if filter.state is some(state) { chosen = chosen.where("state = {state}") }
  page = tx.page<LineState>(chosen, "recipient_id, sheet_id", paging.page())
  Page { items: describe(office, edit tx, page.items), next: page.next }
}

data Position is Row { recipient_id: Int, sheet_id: Int }

// A page's `after` has both keys, so Postgres only tests it on finished lines, and would work out
// every earlier person's. This finds the first member who can have a line after it.
fn first_person(office: Office, edit tx: Tx, paging: Paging) -> Int? {
  ends: sql.Rows<Position> = """
    select account_id as recipient_id, {Int.max_value()} as sheet_id from {access.members(office)}
    """
  wanted = db.PageRequest { ..paging.page(), limit: 1 }
  tx.page<Position>(ends, "recipient_id, sheet_id", wanted).items.first()?.recipient_id
}

data SentLabel is Row { transmittal_id: Int, sheet_id: Int, label: Text }

fn find_sent_labels(office: Office, edit tx: Tx, page: [LineState]) -> Map<(Int, Int), Text> {
  (transmittal_ids, sheet_ids) =
    (page.map(line => line.transmittal_id), page.map(line => line.sheet_id))
  found = tx.all<SentLabel>("""
    select sent.transmittal_id, sent.sheet_id, revision.label
    from unnest({transmittal_ids}::bigint[], {sheet_ids}::bigint[]) sent (transmittal_id, sheet_id)
    join lateral (
      select revision_id from {access.items(office)}
      where item.transmittal_id = sent.transmittal_id and item.sheet_id = sent.sheet_id {by_key}
    ) item on true
    join lateral (
      select label from {access.revisions(office)} where revision.id = item.revision_id {by_key}
    ) revision on true
    """)
  Map.of(found, sent => ((sent.transmittal_id, sent.sheet_id), sent.label))
}

fn find_names(office: Office, edit tx: Tx, ids: [Int]) -> Map<Id<Accounts>, Text> {
  found = tx.all<AccountName>(
    "select id, name from {access.member_names(office)} person where id = any({ids})"
  )
  Map.of(found, person => (person.id, person.name))
}

fn describe(office: Office, edit tx: Tx, page: [LineState]) -> List<Line> {
  current = sheets.find_current(office, edit tx, page.map(line => line.sheet_id))
  names = find_names(office, edit tx, page.map(line => line.recipient_id))
  labels = find_sent_labels(office, edit tx, page)
  page.map(line => {
    sheet = current.of_sent_sheet(line.sheet_id)
    recipient_name =
      names.get(Id<Accounts>(line.recipient_id)) else panic("a foreign key keeps its row")
    sent_label =
      labels.get((line.transmittal_id, line.sheet_id)) else panic("that transmittal has the sheet")
    Line {
      recipient_id: line.recipient_id,
      recipient_name,
      sheet_id: line.sheet_id,
      sheet_number: sheet.number,
      current_revision_id: sheet.current_revision_id,
      current_label: sheet.current_label,
      transmittal_id: line.transmittal_id,
      sent_label,
      state: line.state,
    }
  })
}
