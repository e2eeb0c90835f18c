// Shows the office who lacks which sheet. A line is never stored, but worked out from what was
// sent, acknowledged and stopped, so no other write has one to update.
import json { Json }
import sql { Row }
import server/db { Page, Tx }
import server/http
import server/verbs { Verbs }
import ./access { Identity, Office }
import ./fields { Paging }
import ./planning { by_key, own_step }
import ./sheets

pub fn add_routes(edit router: http.Router<Identity>) {
  router.query("GET /projects/:project/distribution", list_lines)
}

// ## A line's state

pub type State = stopped | unsent | acknowledged | unacknowledged
State is Json
pub State is Row

// The latest transmittal that sent someone a sheet.
pub data LastSent is Row { recipient_id: Int, sheet_id: Int, transmittal_id: Int, state: State }

// Transmittals are added under their project's lock, so the latest has the highest id. A revision's
// id says nothing of its order, since another program may store them in any. `is_acknowledged` is
// about the packages that have the current revision, and is null if they were sent none.
//
// This works out one person at a time, in order, so that a page can stop once it's full. `people`
// is a list, since Postgres sorts everyone's lines if it expects only one member.
pub fn last_sent(office: Office, people: [Int]) -> sql.Rows<LastSent> {
  """
    select person.id as recipient_id, sent.sheet_id, sent.transmittal_id,
      case
        when sent.is_stopped then 'stopped'
        when sent.is_acknowledged is null then 'unsent'
        when sent.is_acknowledged then 'acknowledged'
        else 'unacknowledged'
      end as state
    from (select id from unnest({people}::bigint[]) given (id) order by id) person
    join lateral (
      select item.sheet_id, max(delivery.transmittal_id) as transmittal_id,
        bool_or(acknowledgment.id is not null) filter (where item.revision_id in (
          select current_revision_id from {sheets.with_current(office)} sheet)) as is_acknowledged,
        (item.sheet_id, max(delivery.transmittal_id)) in (
          select stop.sheet_id, stop.transmittal_id from {access.stops(office)}
          where stop.recipient_id = person.id) as is_stopped
      from {access.deliveries(office)}
      left join lateral (
        select id from {access.acknowledgments(office)}
        where acknowledgment.transmittal_id = delivery.transmittal_id
          and acknowledgment.recipient_id = delivery.recipient_id {by_key}
      ) acknowledgment on true
      join lateral (
        select sheet_id, revision_id from {access.items(office)}
        where item.transmittal_id = delivery.transmittal_id {own_step}
      ) item on true
      where delivery.recipient_id = person.id
      group by item.sheet_id
    ) sent on true
    """
}

// ## The list

data Line is Json, Row {
  recipient_id: Int,
  recipient_name: Text,
  sheet_id: Int,
  sheet_number: Text,
  current_revision_id: Int,
  current_label: Text,
  transmittal_id: Int,
  sent_label: Text,
  state: State,
}

data Filter is http.Query { recipient_id: Int?, sheet_id: Int?, state: State? }

// All of its queries see the database as it was at one moment.
fn list_lines(office: Office, edit tx: Tx, filter: Filter, paging: Paging) -> Page<Line> {
  first = first_person(office, edit tx, paging) else return Page { items: [], next: none }
  var people = find_recipients(office, edit tx).filter(id => id >= first)
  if filter.recipient_id is some(wanted) { people.retain(id => id == wanted) }

  var chosen = last_sent(office, people)
  if filter.sheet_id is some(id) { chosen = chosen.where("sheet_id = {id}") }
  if filter.state is some(state) { chosen = chosen.where("state = {state}") }
  page = tx.page<LastSent>(chosen, "recipient_id, sheet_id", paging.page())
  Page { items: describe(office, edit tx, page.items), next: page.next }
}

pub fn find_recipients(office: Office, edit tx: Tx) -> List<Int> {
  tx.all<Int>("select account_id from {access.members(office)} where recipient")
}

data Position is Row { recipient_id: Int, sheet_id: Int }

// A page's `after` has both keys, so Postgres only tests it on finished lines, and would work out
// every earlier person's. This finds the first member who can have a line after it.
fn first_person(office: Office, edit tx: Tx, paging: Paging) -> Int? {
  ends: sql.Rows<Position> = """
    select account_id as recipient_id, {Int.max_value()} as sheet_id from {access.members(office)}
    """
  wanted = db.PageRequest { ..paging.page(), limit: 1 }
  tx.page<Position>(ends, "recipient_id, sheet_id", wanted).items.first()?.recipient_id
}

data Named is Row { id: Int, name: Text }
pub data Current is Row { id: Int, number: Text, current_revision_id: Int, current_label: Text }

// Leaves out a sheet with no approved revision, which can't have been sent.
pub fn find_current(office: Office, edit tx: Tx, sheet_ids: [Int]) -> Map<Int, Current> {
  found = tx.all<Current>("""
    select id, number, current_revision_id, current_label from {sheets.with_current(office)} sheet
    where id = any({sheet_ids}) and current_revision_id is not null and current_label is not null
    """)
  Map.of(found, sheet => (sheet.id, sheet))
}

data SentLabel is Row { transmittal_id: Int, sheet_id: Int, label: Text }

fn find_sent_labels(office: Office, edit tx: Tx, page: [LastSent]) -> Map<(Int, Int), Text> {
  (transmittal_ids, sheet_ids) =
    (page.map(sent => sent.transmittal_id), page.map(sent => sent.sheet_id))
  found = tx.all<SentLabel>("""
    select sent.transmittal_id, sent.sheet_id, revision.label
    from unnest({transmittal_ids}::bigint[], {sheet_ids}::bigint[]) sent (transmittal_id, sheet_id)
    join lateral (
      select revision_id from {access.items(office)}
      where item.transmittal_id = sent.transmittal_id and item.sheet_id = sent.sheet_id {by_key}
    ) item on true
    join lateral (
      select label from {access.revisions(office)} where revision.id = item.revision_id {by_key}
    ) revision on true
    """)
  Map.of(found, sent => ((sent.transmittal_id, sent.sheet_id), sent.label))
}

fn describe(office: Office, edit tx: Tx, page: [LastSent]) -> List<Line> {
  current = find_current(office, edit tx, page.map(sent => sent.sheet_id))
  recipient_ids = page.map(sent => sent.recipient_id)
  people = tx.all<Named>(
    "select id, name from {access.member_names(office)} person where id = any({recipient_ids})"
  )
  labels = find_sent_labels(office, edit tx, page)
  page.map(sent => {
    sheet = current.get(sent.sheet_id) else panic("a sheet that was sent has a current revision")
    sent_label =
      labels.get((sent.transmittal_id, sent.sheet_id)) else panic("that transmittal has the sheet")
    Line {
      recipient_id: sent.recipient_id,
      recipient_name: name_of(sent.recipient_id, people),
      sheet_id: sent.sheet_id,
      sheet_number: sheet.number,
      current_revision_id: sheet.current_revision_id,
      current_label: sheet.current_label,
      transmittal_id: sent.transmittal_id,
      sent_label,
      state: sent.state,
    }
  })
}

fn name_of(id: Int, rows: [Named]) -> Text {
  found = rows.first_where(row => row.id == id) else panic("a foreign key keeps its row")
  found.name
}
