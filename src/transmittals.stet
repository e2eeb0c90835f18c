// Drafters issue transmittals. One is saved whole in a single change, and no route edits it.
import error
import format
import json { Json }
import sql { Row }
import server/db { Page, Tx }
import server/http { Created }
import server/row
import server/row_ids { Id }
import server/verbs { Verbs }
import ./access { Accounts, Drafter, Identity, Item, Office, Transmittals }
import ./fields { Name, Paging, RecipientIds, Remark, RevisionIds }
import ./planning { by_key }
import ./recipients
import ./revisions
import ./rules { IssueRefusal, Standing }

pub fn add_routes(edit router: http.Router<Identity>) {
  router.change("POST /projects/:project/transmittals", issue)
  router.query("GET /projects/:project/transmittals", list_transmittals)
  router.query("GET /projects/:project/transmittals/:transmittal", show_transmittal)
}

pub data NewTransmittal is Json {
  subject: Name,
  note: Remark = "",
  revision_ids: RevisionIds,
  recipient_ids: RecipientIds,
}

// A transmittal's cover sheet.
pub data Cover is Json, Row {
  id: Id<Transmittals>,
  number: Int,
  subject: Text,
  note: Text,
  issued_by: Int,
  issued_at: Moment,
}

// The drafter holds the project's lock, so no approval can come between this check and the commit.
pub fn issue(drafter: Drafter, edit tx: Tx, new: NewTransmittal) -> Created<Cover> {
  recipients.check_each(drafter.office, edit tx, new.recipient_ids)
  found = revisions.find_standings(drafter.office, edit tx, new.revision_ids)
  if rules.issue_refusal(new.revision_ids, found) is some(refusal) { fail error_for(refusal) }
  Created(save_transmittal(drafter, edit tx, new, found))
}

fn error_for(refusal: IssueRefusal) -> error.Error {
  match refusal {
    :unknown(id) => error.new(422, "This project has no revision {id}.", code: "unknown_revision")
    :not_current(id) =>
      error.conflict("Revision {id} isn't its sheet's current approved one.", code: "not_current")
  }
}

fn save_transmittal(
  drafter: Drafter,
  edit tx: Tx,
  new: NewTransmittal,
  found: [Standing],
) -> Cover {
  proved require rules.are_all_current(new.revision_ids, found)

  last = tx.one<Int>(
    "select number from {access.transmittals(drafter.office)} order by number desc limit 1"
  ) else 0
  cover = row.required(tx.execute_one<Cover>("""
    insert into {access.new_transmittals(drafter)}
      (number, subject, note, item_count, recipient_count)
    values
      ({last + 1}, {new.subject}, {new.note}, {new.revision_ids.size}, {new.recipient_ids.size})
    returning id, number, subject, note, issued_by, issued_at
    """))
  tx.execute("""
    insert into {access.new_items(drafter)} (transmittal_id, sheet_id, revision_id)
    select {cover.id}, revision.sheet_id, wanted.id
    from unnest({new.revision_ids}::bigint[]) wanted (id)
    join lateral (
      select revision.sheet_id from {access.revisions(drafter.office)}
      where revision.id = wanted.id {by_key}
    ) revision on true
    """)
  tx.execute("""
    insert into {access.new_deliveries(drafter)} (transmittal_id, recipient_id)
    select {cover.id}, unnest({new.recipient_ids}::bigint[])
    """)
  cover
}

fn list_transmittals(office: Office, edit tx: Tx, paging: Paging) -> Page<Cover> {
  tx.page<Cover>(access.transmittals(office), "number desc", paging.page())
}

data Addressee is Json, Row { id: Id<Accounts>, name: Text }

// This has nothing that can change, such as a revision's status or who has acknowledged.
data Transmittal is Json {
  cover: format.Flat<Cover>,
  items: List<Item>,
  recipients: List<Addressee>,
}

fn show_transmittal(office: Office, edit tx: Tx, transmittal: Id<Transmittals>) -> Transmittal {
  cover = error.found(tx.find<Cover>(access.transmittals(office), transmittal))
  items = in_order(edit tx, access.contents(office, transmittal))
  addressees = tx.all<Addressee>("""
    select person.id, person.name from {access.deliveries(office)}
    join {access.member_names(office)} person on person.id = delivery.recipient_id
    where delivery.transmittal_id = {transmittal} order by person.id
    """)
  Transmittal { cover: format.Flat(cover), items, recipients: addressees }
}

pub fn in_order(edit tx: Tx, items: sql.Rows<Item>) -> List<Item> {
  tx.all<Item>("select * from {items} item order by sheet_number")
}
