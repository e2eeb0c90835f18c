// Tells a manager who may be working from a superseded drawing.
import json { Json }
import sql { Row }
import server/db { Page, Tx }
import server/http
import server/verbs { Verbs }
import ./access { Manager, Office }
import ./fields { Paging }
import ./sheets

pub fn add_routes(edit router: http.Router<Text>) {
  router.query("GET /projects/:project/superseded-acknowledgments", list_superseded)
}

// One recipient and one sheet. The replacement is the sheet's current revision.
data Line is Json, Row {
  recipient_id: Int,
  recipient_name: Text,
  sheet_id: Int,
  sheet_number: Text,
  revision_id: Int,
  label: Text,
  transmittal_id: Int,
  acknowledged_at: Moment,
  replacement_id: Int,
  replacement_label: Text,
  replacement_sent: Bool,
  replacement_acknowledged: Bool,
}

// A revision was current when it went out, so if it isn't now, it has been superseded.
//
// The lateral joins fix the order of the work. With plain joins, and no statistics yet for a
// project, Postgres can work out what a person holds again for every sheet.
fn lines(office: Office) -> sql.Rows<Line> {
  """
    select person.id as recipient_id, person.name as recipient_name,
      held.sheet_id, sheet.number as sheet_number,
      held.revision_id, revision.label, held.transmittal_id, held.acknowledged_at,
      sheet.current_revision_id as replacement_id, sheet.current_label as replacement_label,
      exists (
        select 1 from {access.items(office)}
        join {access.deliveries(office)} on delivery.transmittal_id = item.transmittal_id
        where item.revision_id = sheet.current_revision_id and delivery.recipient_id = person.id
      ) as replacement_sent,
      exists (
        select 1 from {access.items(office)}
        join {access.acknowledgments(office)} on acknowledgment.transmittal_id = item.transmittal_id
        where item.revision_id = sheet.current_revision_id
          and acknowledgment.recipient_id = person.id
      ) as replacement_acknowledged
    from {access.member_names(office)} person
    join lateral (
      select distinct on (item.sheet_id)
        item.sheet_id, item.revision_id, item.transmittal_id, acknowledgment.acknowledged_at
      from {access.acknowledgments(office)}
      join {access.items(office)} on item.transmittal_id = acknowledgment.transmittal_id
      where acknowledgment.recipient_id = person.id
      order by item.sheet_id, acknowledgment.id desc
    ) held on true
    join lateral (
      select * from {sheets.with_current(office)} sheet where sheet.id = held.sheet_id limit 1
    ) sheet on true
    join lateral (
      select label from {access.revisions(office)} where revision.id = held.revision_id limit 1
    ) revision on true
    where held.revision_id not in (
      select current_revision_id from {sheets.with_current(office)} sheet
      where current_revision_id is not null)
      and sheet.current_revision_id is not null and sheet.current_label is not null
    """
}

fn list_superseded(manager: Manager, edit tx: Tx, paging: Paging) -> Page<Line> {
  tx.page<Line>(lines(manager.office), "recipient_id, sheet_id", paging.page())
}
