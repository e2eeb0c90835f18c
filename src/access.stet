// Who may reach what. This file has each kind of caller and the roles that they need, and
// access/rows.stet has the rows that each can then read or write. The other parts serve those two.
//
// They're parts of one module so that package.stet can keep every table to it, and so that no
// other module can make a caller or take one apart.
part access/rows, access/tokens, access/tables, access/items

import error
import json { Json }
import keys
import sql { Row }
import server/auth
import server/db { Tx }
import server/http { SignedIn, Staff }
import server/owned
import server/row_ids { Id }
import server/tables
import server/verbs
import ./planning { by_key }

// Anyone who has an account.
pub check User { me: auth.Owner }

pub User is verbs.Caller<Identity> {
  checks = ["account"]
  fn admit(take by: SignedIn<Identity>, _given: (), edit tx: Tx) -> User {
    hold_token(by, edit tx)
    User { me: by.owner() }
  }
}

// ## Callers in a project
// A handler under /projects/:project takes one of these. Whoever has no role there gets 404, and
// whoever has the wrong one gets 403.

// Someone may hold any of these at once, and none implies another.
pub data Roles is Json, Row {
  manager: Bool = false,
  drafter: Bool = false,
  checker: Bool = false,
  recipient: Bool = false,
}

pub data InProject { project: Int }

check Seat { project: owned.TenantOf<Projects>, me: auth.Owner, roles: Roles }

fn Seat.account_id(self) -> Int {
  @me.id.to_int() else panic("sign_in gives a member their account's number")
}

// In a change, this also locks the project until the commit. So what a handler reads of the project
// is still true when its write is saved.
fn take_seat(by: SignedIn<Identity>, given: InProject, edit tx: Tx) -> Seat {
  if by.role == admin_rank { fail error.not_found() }
  planning.plan_for_any_project(edit tx)
  (project, roles) = Members.admit_in(edit tx, by.owner(), "{given.project}")
  hold_token(by, edit tx)
  if roles == (Roles {}) { fail error.not_found() }
  Seat { project, me: by.owner(), roles }
}

// A manager, a drafter or a checker. They may read the project's whole register.
pub check Office { seat: Seat }

pub Office is verbs.Caller<Identity> {
  checks = ["office"]
  fn admit(take by: SignedIn<Identity>, given: InProject, edit tx: Tx) -> Office {
    seat = take_seat(by, given, edit tx)
    if not (seat.roles.manager or seat.roles.drafter or seat.roles.checker) {
      fail error.forbidden()
    }

    Office { seat }
  }
}

pub check Drafter { pub readonly office: Office }

pub Drafter is verbs.Caller<Identity> {
  checks = ["drafter"]
  fn admit(take by: SignedIn<Identity>, given: InProject, edit tx: Tx) -> Drafter {
    seat = take_seat(by, given, edit tx)
    if not seat.roles.drafter { fail error.forbidden() }
    Drafter { office: Office { seat } }
  }
}

pub check Checker { pub readonly office: Office, pub readonly id: Int }

pub Checker is verbs.Caller<Identity> {
  checks = ["checker"]
  fn admit(take by: SignedIn<Identity>, given: InProject, edit tx: Tx) -> Checker {
    // The id that's compared with a revision's writers is the one that's saved as its checker.
    claim if succeeds { result.office.seat.me.id.to_int() == some(result.id) }

    seat = take_seat(by, given, edit tx)
    if not seat.roles.checker { fail error.forbidden() }
    id = seat.account_id()
    Checker { office: Office { seat }, id }
  }
}

pub check Manager { pub readonly office: Office }

pub Manager is verbs.Caller<Identity> {
  checks = ["manager"]
  fn admit(take by: SignedIn<Identity>, given: InProject, edit tx: Tx) -> Manager {
    seat = take_seat(by, given, edit tx)
    if not seat.roles.manager { fail error.forbidden() }
    Manager { office: Office { seat } }
  }
}

// This holds no Office, so it reaches only their own packages.
pub check Recipient { seat: Seat }

pub Recipient is verbs.Caller<Identity> {
  checks = ["recipient"]
  fn admit(take by: SignedIn<Identity>, given: InProject, edit tx: Tx) -> Recipient {
    seat = take_seat(by, given, edit tx)
    if not seat.roles.recipient { fail error.forbidden() }
    Recipient { seat }
  }
}
