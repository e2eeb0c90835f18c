// The rows that each caller may reach. A statement takes each table from one of these functions,
// and the library adds the owner's condition, so a handler can't forget it.
part of access

// ## The administrator

pub fn all_accounts(admin: Admin) -> sql.Writable<Accounts, sql.Everyone> {
  Accounts.whole().for_staff(admin)
}

pub fn all_projects(admin: Admin) -> sql.Writable<Projects, sql.Everyone> {
  Projects.whole().for_staff(admin)
}

pub fn all_members(admin: Admin) -> sql.Rows<Members> {
  Members.whole().for_staff(admin).read_only()
}

pub fn editable_members(admin: Admin) -> sql.Writable<Members, sql.Everyone> {
  Members.whole().for_staff(admin)
}

// Takes the lock that a seat does, so the administrator's change takes its turn among the
// project's.
pub fn lock_project(_admin: Admin, edit tx: Tx, project: Id<Projects>) {
  tx.lock(error.found(owned.owner_by_row_in(edit tx, Projects.whole(), "id", project)))
}

// ## Anyone with an account

pub fn own_projects(user: User) -> sql.Rows<Projects> {
  held = Members.rows_naming(user.me).where("manager or drafter or checker or recipient")
  Projects.readable_in(Members.tenants_of(user.me))
    .where("id in (select member.project_id from {held})")
}

data Joined is Row { account_id: Int }

// Whether a write of theirs would take the project's lock. This is only for choosing its queue.
pub fn has_joined(account: Int, project: Int) -> Bool {
  found: sql.Rows<Joined> =
    Members.whole().any_owner_read("project_id = {project} and account_id = {account}")
  db.one<Int>("select account_id from {found} member") is not none
}

// ## The office, which reads all of its project

pub fn members(office: Office) -> sql.Rows<Members> { Members.readable(office.seat.project) }

pub data AccountName is Row { id: Id<Accounts>, name: Text }

pub fn member_names(office: Office) -> sql.Rows<AccountName> {
  Accounts.readable_of_members(Members.members_of(office.seat.project))
}

pub fn sheets(office: Office) -> sql.Rows<Sheets> { Sheets.readable(office.seat.project) }

pub fn revisions(office: Office) -> sql.Rows<Revisions> { Revisions.readable(office.seat.project) }

pub fn checks(office: Office) -> sql.Rows<Checks> { Checks.readable(office.seat.project) }

pub fn transmittals(office: Office) -> sql.Rows<Transmittals> {
  Transmittals.readable(office.seat.project)
}

pub fn items(office: Office) -> sql.Rows<Items> { Items.readable(office.seat.project) }

pub fn contents(office: Office, transmittal: Id<Transmittals>) -> sql.Rows<Item> {
  described(office.seat, items(office).where("transmittal_id = {transmittal}"))
}

pub fn deliveries(office: Office) -> sql.Rows<Deliveries> {
  Deliveries.readable(office.seat.project)
}

pub fn acknowledgments(office: Office) -> sql.Rows<Acknowledgments> {
  Acknowledgments.readable(office.seat.project)
}

pub fn stops(office: Office) -> sql.Rows<Stops> { Stops.readable(office.seat.project) }

// ## A drafter

pub fn editable_sheets(drafter: Drafter) -> sql.Writable<Sheets> {
  Sheets.writable(drafter.office.seat.project)
}

// A new row has the drafter as its author.
pub fn new_revisions(drafter: Drafter) -> sql.Writable<Revisions> {
  Revisions.mine(drafter.office.seat.project, drafter.office.seat.me)
}

pub fn new_transmittals(drafter: Drafter) -> sql.Writable<Transmittals> {
  Transmittals.mine(drafter.office.seat.project, drafter.office.seat.me)
}

pub fn new_items(drafter: Drafter) -> sql.Writable<Items> {
  Items.writable(drafter.office.seat.project)
}

pub fn new_deliveries(drafter: Drafter) -> sql.Writable<Deliveries> {
  Deliveries.writable(drafter.office.seat.project)
}

pub fn new_stops(drafter: Drafter) -> sql.Writable<Stops> {
  Stops.mine(drafter.office.seat.project, drafter.office.seat.me)
}

// ## A checker

pub fn new_checks(checker: Checker) -> sql.Writable<Checks> {
  Checks.mine(checker.office.seat.project, checker.office.seat.me)
}

// ## A recipient, who has only their own packages

fn own_deliveries(recipient: Recipient) -> sql.Rows<Deliveries> {
  Deliveries.readable(recipient.seat.project).where("recipient_id = {recipient.seat.account_id()}")
}

pub fn own_transmittals(recipient: Recipient) -> sql.Rows<Transmittals> {
  Transmittals.readable(recipient.seat.project)
    .where("id in (select delivery.transmittal_id from {own_deliveries(recipient)})")
}

pub fn own_contents(recipient: Recipient, transmittal: Id<Transmittals>) -> sql.Rows<Item> {
  chosen = Items.readable(recipient.seat.project)
    .where("transmittal_id = {transmittal}")
    .where("transmittal_id in (select delivery.transmittal_id from {own_deliveries(recipient)})")
  described(recipient.seat, chosen)
}

pub fn own_acknowledgments(recipient: Recipient) -> sql.Rows<Acknowledgments> {
  Acknowledgments.mine(recipient.seat.project, recipient.seat.me).read_only()
}

pub fn new_acknowledgments(recipient: Recipient) -> sql.Writable<Acknowledgments> {
  Acknowledgments.mine(recipient.seat.project, recipient.seat.me)
}
