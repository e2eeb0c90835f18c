// Tells a manager who may be working from a superseded drawing. One query picks a page of people
// and sheets, and a proved function then makes each line from what that person was sent.
import json { Json }
import sql { Row }
import server/db { Page, Tx }
import server/http
import server/verbs { Verbs }
import ./access { Identity, Manager, Office }
import ./fields { Paging }
import ./planning { by_key, own_step }
import ./sheets

pub fn add_routes(edit router: http.Router<Identity>) {
  router.query("GET /projects/:project/superseded-acknowledgments", list_superseded)
}

// ## One line

// One recipient and one sheet. The replacement is the sheet's current revision.
data Pair is Row {
  recipient_id: Int,
  recipient_name: Text,
  sheet_id: Int,
  sheet_number: Text,
  replacement_id: Int,
  replacement_sequence: Int,
  replacement_label: Text,
}

// A revision of that sheet which they were sent, with their latest acknowledgment of it.
data Sent is Row {
  recipient_id: Int,
  sheet_id: Int,
  revision_id: Int,
  sequence: Int,
  label: Text,
  transmittal_id: Int,
  acknowledgment_id: Int?,
  acknowledged_at: Moment?,
} where (acknowledgment_id is none) == (acknowledged_at is none)

data Line is Json {
  recipient_id: Int,
  recipient_name: Text,
  sheet_id: Int,
  sheet_number: Text,
  revision_id: Int,
  label: Text,
  transmittal_id: Int,
  acknowledged_at: Moment,
  replacement_id: Int,
  replacement_label: Text,
  replacement_sent: Bool,
  replacement_acknowledged: Bool,
}

// Acknowledgments' ids are in the order that they were saved.
spec fn is_last_acknowledged(held: Sent, sent: [Sent]) -> Bool {
  held.acknowledgment_id is some(last) and every other in sent {
    if other.acknowledgment_id is some(id) { id <= last }
  }
}

// `sent` may be in any order.
fn line_for(pair: Pair, sent: [Sent]) -> Line? {
  // A line names the revision that they last acknowledged, and a later one has been approved.
  claim if result is some(line) {
    any held in sent {
      is_last_acknowledged(held, sent)
        and held.sequence < pair.replacement_sequence
        and line.revision_id == held.revision_id
        and line.label == held.label
        and line.transmittal_id == held.transmittal_id
        and held.acknowledged_at == some(line.acknowledged_at)
    }
  }

  // Someone goes without a line only if they've acknowledged nothing, or are up to date.
  claim if result is none {
    sent.all(one => one.acknowledgment_id is none) or any held in sent {
      is_last_acknowledged(held, sent) and held.sequence >= pair.replacement_sequence
    }
  }

  // The manager isn't told that the replacement has reached someone unless it has, or the reverse.
  claim if result is some(line) {
    line.recipient_id == pair.recipient_id
      and line.sheet_id == pair.sheet_id
      and line.replacement_id == pair.replacement_id
      and line.replacement_sent == sent.any(one => one.revision_id == line.replacement_id)
      and line.replacement_acknowledged == sent.any(
        one => one.revision_id == line.replacement_id and one.acknowledged_at is not none
      )
  }

  // The manager goes by names and labels, so those have to belong with the ids.
  claim if result is some(line) {
    line.recipient_name == pair.recipient_name
      and line.sheet_number == pair.sheet_number
      and line.replacement_label == pair.replacement_label
  }

  held = try sent
    .filter(one => one.acknowledgment_id is not none)
    .max_by(one => one.acknowledgment_id else 0)
  if held.sequence >= pair.replacement_sequence { return none }

  replacements = sent.filter(one => one.revision_id == pair.replacement_id)
  Line {
    recipient_id: pair.recipient_id,
    recipient_name: pair.recipient_name,
    sheet_id: pair.sheet_id,
    sheet_number: pair.sheet_number,
    revision_id: held.revision_id,
    label: held.label,
    transmittal_id: held.transmittal_id,
    acknowledged_at: try held.acknowledged_at,
    replacement_id: pair.replacement_id,
    replacement_label: pair.replacement_label,
    replacement_sent: not replacements.is_empty(),
    replacement_acknowledged: replacements.any(one => one.acknowledgment_id is not none),
  }
}

// ## The queries

// A revision was current when it went out, so if it isn't now, it has been superseded.
fn pairs_behind(office: Office) -> sql.Rows<Pair> {
  """
    select person.id as recipient_id, person.name as recipient_name,
      held.sheet_id, sheet.number as sheet_number, sheet.current_revision_id as replacement_id,
      sheet.current_sequence as replacement_sequence, sheet.current_label as replacement_label
    from {access.member_names(office)} person
    join lateral (
      select distinct on (item.sheet_id) item.sheet_id, item.revision_id
      from {access.acknowledgments(office)}
      join lateral (
        select sheet_id, revision_id from {access.items(office)}
        where item.transmittal_id = acknowledgment.transmittal_id {own_step}
      ) item on true
      where acknowledgment.recipient_id = person.id
      order by item.sheet_id, acknowledgment.id desc
    ) held on true
    join lateral (
      select * from {sheets.with_current(office)} sheet where sheet.id = held.sheet_id {by_key}
    ) sheet on true
    where held.revision_id not in (
      select current_revision_id from {sheets.with_current(office)} sheet
      where current_revision_id is not null)
      and sheet.current_revision_id is not null and sheet.current_sequence is not null
      and sheet.current_label is not null
    """
}

fn find_sent(office: Office, edit tx: Tx, pairs: [Pair]) -> List<Sent> {
  (recipient_ids, sheet_ids) =
    (pairs.map(pair => pair.recipient_id), pairs.map(pair => pair.sheet_id))
  tx.all<Sent>("""
    select pair.recipient_id, pair.sheet_id, revision.id as revision_id, revision.sequence,
      revision.label, latest.transmittal_id, latest.acknowledgment_id, latest.acknowledged_at
    from unnest({recipient_ids}::bigint[], {sheet_ids}::bigint[]) pair (recipient_id, sheet_id)
    join lateral (
      select id, sequence, label from {access.revisions(office)}
      where revision.sheet_id = pair.sheet_id {own_step}
    ) revision on true
    join lateral (
      select item.transmittal_id, acknowledgment.id as acknowledgment_id,
        acknowledgment.acknowledged_at
      from {access.items(office)}
      join lateral (
        select 1 as found from {access.deliveries(office)}
        where delivery.transmittal_id = item.transmittal_id
          and delivery.recipient_id = pair.recipient_id {by_key}
      ) delivery on true
      left join lateral (
        select id, acknowledged_at from {access.acknowledgments(office)}
        where acknowledgment.transmittal_id = item.transmittal_id
          and acknowledgment.recipient_id = pair.recipient_id {by_key}
      ) acknowledgment on true
      where item.revision_id = revision.id
      order by acknowledgment.id desc nulls last limit 1
    ) latest on true
    """)
}

// Both queries see the database as it was at one moment.
fn list_superseded(manager: Manager, edit tx: Tx, paging: Paging) -> Page<Line> {
  page = tx.page<Pair>(pairs_behind(manager.office), "recipient_id, sheet_id", paging.page())
  by_pair = find_sent(manager.office, edit tx, page.items)
    .group_by(sent => (sent.recipient_id, sent.sheet_id))
  lines = page.items.map(pair => {
    sent = by_pair.get((pair.recipient_id, pair.sheet_id)) else panic("they acknowledged the sheet")
    line_for(pair, sent) else panic("the query picks only those who are behind")
  })

  Page { items: lines, next: page.next }
}
