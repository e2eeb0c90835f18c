// Recipients read and acknowledge their own packages, and the office sees who has.
import error
import format
import json { Json }
import sql { Row }
import server/db { Page, Tx }
import server/http
import server/row_ids { Id }
import server/verbs { Verbs }
import ./access { Accounts, Identity, Item, Office, Recipient, Transmittals }
import ./fields { Paging }
import ./transmittals { Cover }

pub fn add_routes(edit router: http.Router<Identity>) {
  router.query("GET /projects/:project/inbox", list_packages)
  router.query("GET /projects/:project/inbox/:transmittal", show_package)

  // A repeat changes nothing, so this needs no key.
  router.change(
    "POST /projects/:project/inbox/:transmittal/acknowledgment",
    acknowledge,
    key: :ignored,
  )
  router.query(
    "GET /projects/:project/transmittals/:transmittal/acknowledgments",
    show_acknowledgments,
  )
}

// ## For a recipient
// They aren't shown who else was sent a package.

data Received is Row { cover: Cover, acknowledged_at: Moment? }

fn inbox(recipient: Recipient) -> sql.Rows<Received> {
  """
    select transmittal.id, number, subject, note, issued_by, issued_at, acknowledged_at
    from {access.own_transmittals(recipient)}
    left join {access.own_acknowledgments(recipient)}
      on acknowledgment.transmittal_id = transmittal.id
    """
}

// A list leaves the items out.
data Package { cover: format.Flat<Cover>, acknowledged_at: Moment?, items: List<Item>?? = none }
Package is Json { writes_null = true }

fn Received.view(self) -> Package {
  Package { cover: format.Flat(@cover), acknowledged_at: @acknowledged_at }
}

fn list_packages(recipient: Recipient, edit tx: Tx, paging: Paging) -> Page<Package> {
  page = tx.page<Received>(inbox(recipient), "number desc", paging.page())
  Page { items: page.items.map(received => received.view()), next: page.next }
}

fn show_package(recipient: Recipient, edit tx: Tx, transmittal: Id<Transmittals>) -> Package {
  received = error.found(tx.find<Received>(inbox(recipient), transmittal))
  items = transmittals.in_order(edit tx, access.own_contents(recipient, transmittal))
  Package { ..received.view(), items: some(some(items)) }
}

// An acknowledgment records what was received, so it's accepted even if a revision in the package
// has been superseded since. The first one stands.
fn acknowledge(recipient: Recipient, edit tx: Tx, transmittal: Id<Transmittals>) -> Package {
  _ = error.found(tx.find<Cover>(access.own_transmittals(recipient), transmittal))
  tx.execute("""
    insert into {access.new_acknowledgments(recipient)} (transmittal_id) values ({transmittal})
    on conflict (project_id, transmittal_id, recipient_id) do nothing
    """)
  show_package(recipient, edit tx, transmittal)
}

// ## For the office

data Receipt is Row { id: Id<Accounts>, name: Text, acknowledged_at: Moment? }
Receipt is Json { writes_null = true }

// Each recipient who has a time accepted exactly these items.
data Acknowledgments is Json { items: List<Item>, recipients: List<Receipt> }

fn show_acknowledgments(
  office: Office,
  edit tx: Tx,
  transmittal: Id<Transmittals>,
) -> Acknowledgments {
  _ = error.found(tx.find<Cover>(access.transmittals(office), transmittal))
  recipients = tx.all<Receipt>("""
    select person.id, person.name, acknowledged_at from {access.deliveries(office)}
    join {access.member_names(office)} person on person.id = delivery.recipient_id
    left join {access.acknowledgments(office)}
      on acknowledgment.transmittal_id = delivery.transmittal_id
      and acknowledgment.recipient_id = delivery.recipient_id
    where delivery.transmittal_id = {transmittal} order by person.id
    """)
  items = transmittals.in_order(edit tx, access.contents(office, transmittal))
  Acknowledgments { items, recipients }
}
