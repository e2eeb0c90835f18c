// Decides the state of each line of the distribution, for its list, catch-ups and stops. A line is
// one person and one sheet that they were ever sent. It's never stored, but worked out from what
// was sent, acknowledged and stopped, so no other write has one to update.
import json { Json }
import sql { Row }
import ./access { Office }
import ./planning { by_key, own_step }
import ./sheets

pub type State = stopped | unsent | acknowledged | unacknowledged
State is Json
pub State is Row

// `transmittal_id` is the latest that sent that person that sheet.
pub data LineState is Row { recipient_id: Int, sheet_id: Int, transmittal_id: Int, state: State }

// Transmittals are added under their project's lock, so the latest has the highest id. A revision's
// id says nothing of its order, since another program may store them in any. `is_acknowledged` is
// about the packages that have the current revision, and is null if they were sent none.
//
// This works out one person at a time, in order, so that a page can stop once it's full. `people`
// is a list, since Postgres sorts everyone's lines if it expects only one member.
pub fn for_people(office: Office, people: [Int]) -> sql.Rows<LineState> {
  """
    select person.id as recipient_id, sent.sheet_id, sent.transmittal_id,
      case
        when sent.is_stopped then 'stopped'
        when sent.is_acknowledged is null then 'unsent'
        when sent.is_acknowledged then 'acknowledged'
        else 'unacknowledged'
      end as state
    from (select id from unnest({people}::bigint[]) given (id) order by id) person
    join lateral (
      select item.sheet_id, max(delivery.transmittal_id) as transmittal_id,
        bool_or(acknowledgment.id is not null) filter (where item.revision_id in (
          select current_revision_id from {sheets.with_current(office)} sheet)) as is_acknowledged,
        (item.sheet_id, max(delivery.transmittal_id)) in (
          select stop.sheet_id, stop.transmittal_id from {access.stops(office)}
          where stop.recipient_id = person.id) as is_stopped
      from {access.deliveries(office)}
      left join lateral (
        select id from {access.acknowledgments(office)}
        where acknowledgment.transmittal_id = delivery.transmittal_id
          and acknowledgment.recipient_id = delivery.recipient_id {by_key}
      ) acknowledgment on true
      join lateral (
        select sheet_id, revision_id from {access.items(office)}
        where item.transmittal_id = delivery.transmittal_id {own_step}
      ) item on true
      where delivery.recipient_id = person.id
      group by item.sheet_id
    ) sent on true
    """
}
