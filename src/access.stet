// Who is calling, and which rows they may reach. A statement takes each table from one of these
// functions, and the library adds the owner's condition, so a handler can't forget it.

import error
import json { Json }
import keys
import sql { Row }
import server/auth
import server/db { Tx }
import server/http { SignedIn, Staff }
import server/owned
import server/row_ids { Id }
import server/tables
import server/verbs

// ## Signing in

// Whom a request's token named as it arrived. The administrator has no account, and so can't hold a
// role in any project.
pub type Identity = admin | account(id: Int, token_hash: [u8; 32])

// The library keeps each caller's idempotency keys under this.
fn Identity.name(self) -> Text {
  match self {
    :admin => admin_setting
    :account(id, _) => "{id}"
  }
}

pub type Admin = Staff<Identity>
pub const admin_rank = 1
const admin_setting = "ADMIN_TOKEN"

data TokenOwner is Row { id: Int }

// The administrator's token is a setting. Every other is stored, as its hash.
pub fn sign_in(request: http.SignInRequest, admin_token: keys.Key) -> auth.SignIn<Identity> {
  proof = auth.verify_key(admin_setting, request.bearer(), admin_token) catch e {
    return auth.key_unavailable(e)
  }

  if proof is not none {
    return auth.by_proof_lookup_with_id(
      proof,
      _ => :found(Identity.admin, admin_rank),
      Identity.name,
    )
  }

  auth.by_hash_with_id(request.bearer(), find_account, Identity.name)
}

fn find_account(take hash: [u8; 32]) -> auth.LookupResult<Identity> {
  owner = Accounts.whole().find_by_token<TokenOwner>("token_hash", hash) else return :unknown
  :found(:account(owner.id, hash), 0)
}

// A request can wait a long time after it's signed in, for its body or for its turn. So its
// transaction checks the token again. In a change, the token then can't end before the commit.
//
// The lock is shared, so someone's writes in different projects don't wait for each other. It's on
// a row, since Postgres would queue a shared advisory lock behind a revocation that's waiting.
fn hold_token(by: SignedIn<Identity>, edit tx: Tx) {
  :account(_, hash) = by.id else fail error.forbidden()
  holder = Accounts.writable(by.owner()).where("token_hash = {hash}")
  is_change = tx.one<Bool>("select current_setting('transaction_read_only') = 'off' from {holder}")
    else fail signed_out()
  if is_change {
    _ = tx.one<Int>("select id from {holder} for share") else fail signed_out()
  }
}

fn signed_out() -> error.Error { error.new(401, "sign in to do this") }

// Anyone who has an account.
pub check User { me: auth.Owner }

pub User is verbs.Caller<Identity> {
  checks = ["account"]
  fn admit(take by: SignedIn<Identity>, _given: (), edit tx: Tx) -> User {
    hold_token(by, edit tx)
    User { me: by.owner() }
  }
}

// ## Callers in a project
// A handler under /projects/:project takes one of these. Whoever has no role there gets 404, and
// whoever has the wrong one gets 403.

// Someone may hold any of these at once, and none implies another.
pub data Roles is Json, Row {
  manager: Bool = false,
  drafter: Bool = false,
  checker: Bool = false,
  recipient: Bool = false,
}

pub data InProject { project: Int }

check Seat { project: owned.TenantOf<Projects>, me: auth.Owner, roles: Roles }

fn Seat.account_id(self) -> Int {
  @me.id.to_int() else panic("sign_in gives a member their account's number")
}

// If Postgres's statistics are older than a project, it expects that to have one row in each table,
// and reads all of them for every row of a join. A generic plan doesn't look at the project's id.
// It can't see a page's limit either, and so would often spend a second compiling a quick query.
//
// If it has seen only small projects, it still expects just a few rows. So each row that it reads
// from an index is made costly, and it then looks one up by its whole key, even for a trigger. That
// would send it to scanning tables, which no request needs.
fn plan_for_any_project(edit tx: Tx) {
  _ = tx.one<Text>("""
    select set_config('plan_cache_mode', 'force_generic_plan', true)
      || set_config('jit', 'off', true)
      || set_config('cpu_index_tuple_cost', '10', true) || set_config('enable_seqscan', 'off', true)
    """)
}

// In a change, this also locks the project until the commit. So what a handler reads of the project
// is still true when its write is saved.
fn take_seat(by: SignedIn<Identity>, given: InProject, edit tx: Tx) -> Seat {
  if by.role == admin_rank { fail error.not_found() }
  plan_for_any_project(edit tx)
  (project, roles) = Members.admit_in(edit tx, by.owner(), "{given.project}")
  hold_token(by, edit tx)
  if roles == (Roles {}) { fail error.not_found() }
  Seat { project, me: by.owner(), roles }
}

// A manager, a drafter or a checker. They may read the project's whole register.
pub check Office { seat: Seat }

pub Office is verbs.Caller<Identity> {
  checks = ["office"]
  fn admit(take by: SignedIn<Identity>, given: InProject, edit tx: Tx) -> Office {
    seat = take_seat(by, given, edit tx)
    if not (seat.roles.manager or seat.roles.drafter or seat.roles.checker) {
      fail error.forbidden()
    }

    Office { seat }
  }
}

pub check Drafter { pub readonly office: Office }

pub Drafter is verbs.Caller<Identity> {
  checks = ["drafter"]
  fn admit(take by: SignedIn<Identity>, given: InProject, edit tx: Tx) -> Drafter {
    seat = take_seat(by, given, edit tx)
    if not seat.roles.drafter { fail error.forbidden() }
    Drafter { office: Office { seat } }
  }
}

pub check Checker { pub readonly office: Office, pub readonly id: Int }

pub Checker is verbs.Caller<Identity> {
  checks = ["checker"]
  fn admit(take by: SignedIn<Identity>, given: InProject, edit tx: Tx) -> Checker {
    // The id that's compared with a revision's writers is the one that's saved as its checker.
    claim if succeeds { result.office.seat.me.id.to_int() == some(result.id) }

    seat = take_seat(by, given, edit tx)
    if not seat.roles.checker { fail error.forbidden() }
    id = seat.account_id()
    Checker { office: Office { seat }, id }
  }
}

pub check Manager { pub readonly office: Office }

pub Manager is verbs.Caller<Identity> {
  checks = ["manager"]
  fn admit(take by: SignedIn<Identity>, given: InProject, edit tx: Tx) -> Manager {
    seat = take_seat(by, given, edit tx)
    if not seat.roles.manager { fail error.forbidden() }
    Manager { office: Office { seat } }
  }
}

// This holds no Office, so it reaches only the functions under "A recipient's own packages".
pub check Recipient { seat: Seat }

pub Recipient is verbs.Caller<Identity> {
  checks = ["recipient"]
  fn admit(take by: SignedIn<Identity>, given: InProject, edit tx: Tx) -> Recipient {
    seat = take_seat(by, given, edit tx)
    if not seat.roles.recipient { fail error.forbidden() }
    Recipient { seat }
  }
}

// ## Accounts

pub type Accounts {}

Accounts is tables.OfMember {
  name = "account"
  member_column = "id"
}

pub Accounts is row_ids.Table {
  Key = Int
  fn column() -> row_ids.Column { Accounts.whole().ids_in("id") }
}

pub fn all_accounts(admin: Admin) -> sql.Writable<Accounts, sql.Everyone> {
  Accounts.whole().for_staff(admin)
}

// Waits for the account's writes that are under way, so none is saved after its token has ended.
// The update does that for this build's writes, and the lock for an older copy's that's still
// serving.
pub fn set_token_hash(admin: Admin, edit tx: Tx, account: Id<Accounts>, hash: [u8; 32]?) {
  tx.lock(http.owner_for(admin, "{account}"))
  tx.must_change("update {all_accounts(admin)} set token_hash = {hash} where id = {account}")
}

pub data AccountName is Row { id: Id<Accounts>, name: Text }

pub fn member_names(office: Office) -> sql.Rows<AccountName> {
  Accounts.readable_of_members(Members.members_of(office.seat.project))
}

// ## Projects and their members

pub type Projects {}
pub Projects is auth.TenantKind { name = "project" }

Projects is tables.OfTenant {
  Tenant = Projects
  name = "project"
  tenant_column = "id"
}

pub Projects is row_ids.Table {
  Key = Int
  fn column() -> row_ids.Column { Projects.whole().ids_in("id") }
}

pub type Members {}

Members is tables.OfTenant {
  Tenant = Projects
  name = "member"
  tenant_column = "project_id"
}

// This has no `admits_if`, which would also hide the names of people who have left.
Members is tables.Admits {
  Row = Roles
  member_column = "account_id"
}

data Joined is Row { account_id: Int }

// Whether a write of theirs would take the project's lock. This is only for choosing its queue.
pub fn has_joined(account: Int, project: Int) -> Bool {
  found: sql.Rows<Joined> =
    Members.whole().any_owner_read("project_id = {project} and account_id = {account}")
  db.one<Int>("select account_id from {found} member") is not none
}

pub fn all_projects(admin: Admin) -> sql.Writable<Projects, sql.Everyone> {
  Projects.whole().for_staff(admin)
}

pub fn all_members(admin: Admin) -> sql.Rows<Members> {
  Members.whole().for_staff(admin).read_only()
}

// Takes the lock that a seat does, so the administrator's change takes its turn among the
// project's.
pub fn lock_project(_admin: Admin, edit tx: Tx, project: Id<Projects>) {
  tx.lock(error.found(owned.owner_by_row_in(edit tx, Projects.whole(), "id", project)))
}

pub fn editable_members(admin: Admin) -> sql.Writable<Members, sql.Everyone> {
  Members.whole().for_staff(admin)
}

pub fn own_projects(user: User) -> sql.Rows<Projects> {
  held = Members.rows_naming(user.me).where("manager or drafter or checker or recipient")
  Projects.readable_in(Members.tenants_of(user.me))
    .where("id in (select member.project_id from {held})")
}

pub fn members(office: Office) -> sql.Rows<Members> { Members.readable(office.seat.project) }

// ## The register

pub type Sheets {}

Sheets is tables.OfTenant {
  Tenant = Projects
  name = "sheet"
  tenant_column = "project_id"
}

pub Sheets is row_ids.Table {
  Key = Int
  fn column() -> row_ids.Column { Sheets.whole().ids_in("id") }
}

pub fn sheets(office: Office) -> sql.Rows<Sheets> { Sheets.readable(office.seat.project) }

pub fn editable_sheets(drafter: Drafter) -> sql.Writable<Sheets> {
  Sheets.writable(drafter.office.seat.project)
}

pub type Revisions {}

Revisions is tables.OfAuthor {
  Tenant = Projects
  name = "revision"
  tenant_column = "project_id"
  author_column = "author_id"
}

pub Revisions is row_ids.Table {
  Key = Int
  fn column() -> row_ids.Column { Revisions.whole().ids_in("id") }
}

pub fn revisions(office: Office) -> sql.Rows<Revisions> { Revisions.readable(office.seat.project) }

// A new row has the drafter as its author.
pub fn new_revisions(drafter: Drafter) -> sql.Writable<Revisions> {
  Revisions.mine(drafter.office.seat.project, drafter.office.seat.me)
}

pub type Checks {}

Checks is tables.OfAuthor {
  Tenant = Projects
  name = "revision_check"
  tenant_column = "project_id"
  author_column = "checker_id"
}

pub fn checks(office: Office) -> sql.Rows<Checks> { Checks.readable(office.seat.project) }

pub fn new_checks(checker: Checker) -> sql.Writable<Checks> {
  Checks.mine(checker.office.seat.project, checker.office.seat.me)
}

// ## Transmittals

pub type Transmittals {}

Transmittals is tables.OfAuthor {
  Tenant = Projects
  name = "transmittal"
  tenant_column = "project_id"
  author_column = "issued_by"
}

pub Transmittals is row_ids.Table {
  Key = Int
  fn column() -> row_ids.Column { Transmittals.whole().ids_in("id") }
}

// A transmittal has an item for each revision in it, and a delivery for each recipient.
pub type Items {}

Items is tables.OfTenant {
  Tenant = Projects
  name = "item"
  tenant_column = "project_id"
}

pub type Deliveries {}

Deliveries is tables.OfTenant {
  Tenant = Projects
  name = "delivery"
  tenant_column = "project_id"
}

pub fn transmittals(office: Office) -> sql.Rows<Transmittals> {
  Transmittals.readable(office.seat.project)
}

pub fn items(office: Office) -> sql.Rows<Items> { Items.readable(office.seat.project) }

pub fn deliveries(office: Office) -> sql.Rows<Deliveries> {
  Deliveries.readable(office.seat.project)
}

// All that a package says of a revision. The number and title are the sheet's when it went out.
pub data Item is Json, Row {
  revision_id: Id<Revisions>,
  sheet_number: Text,
  sheet_title: Text,
  label: Text,
  file_location: Text,
  file_sha256: Text,
}

fn described(seat: Seat, chosen: sql.Rows<Items>) -> sql.Rows<Item> {
  """
    select item.revision_id, item.sheet_number, item.sheet_title,
      revision.label, revision.file_location, revision.file_sha256
    from {chosen}
    join lateral (
      select * from {Revisions.readable(seat.project)} where revision.id = item.revision_id limit 1
    ) revision on true
    """
}

pub fn contents(office: Office, transmittal: Id<Transmittals>) -> sql.Rows<Item> {
  described(office.seat, items(office).where("transmittal_id = {transmittal}"))
}

pub fn new_transmittals(drafter: Drafter) -> sql.Writable<Transmittals> {
  Transmittals.mine(drafter.office.seat.project, drafter.office.seat.me)
}

pub fn new_items(drafter: Drafter) -> sql.Writable<Items> {
  Items.writable(drafter.office.seat.project)
}

pub fn new_deliveries(drafter: Drafter) -> sql.Writable<Deliveries> {
  Deliveries.writable(drafter.office.seat.project)
}

pub type Acknowledgments {}

Acknowledgments is tables.OfAuthor {
  Tenant = Projects
  name = "acknowledgment"
  tenant_column = "project_id"
  author_column = "recipient_id"
}

pub fn acknowledgments(office: Office) -> sql.Rows<Acknowledgments> {
  Acknowledgments.readable(office.seat.project)
}

// ## Stops

pub type Stops {}

Stops is tables.OfAuthor {
  Tenant = Projects
  name = "stop"
  tenant_column = "project_id"
  author_column = "stopped_by"
}

pub fn stops(office: Office) -> sql.Rows<Stops> { Stops.readable(office.seat.project) }

pub fn new_stops(drafter: Drafter) -> sql.Writable<Stops> {
  Stops.mine(drafter.office.seat.project, drafter.office.seat.me)
}

// ## A recipient's own packages

fn own_deliveries(recipient: Recipient) -> sql.Rows<Deliveries> {
  Deliveries.readable(recipient.seat.project).where("recipient_id = {recipient.seat.account_id()}")
}

pub fn own_transmittals(recipient: Recipient) -> sql.Rows<Transmittals> {
  Transmittals.readable(recipient.seat.project)
    .where("id in (select delivery.transmittal_id from {own_deliveries(recipient)})")
}

pub fn own_contents(recipient: Recipient, transmittal: Id<Transmittals>) -> sql.Rows<Item> {
  chosen = Items.readable(recipient.seat.project)
    .where("transmittal_id = {transmittal}")
    .where("transmittal_id in (select delivery.transmittal_id from {own_deliveries(recipient)})")
  described(recipient.seat, chosen)
}

pub fn own_acknowledgments(recipient: Recipient) -> sql.Rows<Acknowledgments> {
  Acknowledgments.mine(recipient.seat.project, recipient.seat.me).read_only()
}

pub fn new_acknowledgments(recipient: Recipient) -> sql.Writable<Acknowledgments> {
  Acknowledgments.mine(recipient.seat.project, recipient.seat.me)
}
