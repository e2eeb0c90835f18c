// The administrator adds projects, and says who holds which roles in each.
import error
import json { Json }
import sql { Row }
import server/db { Page, Tx }
import server/http { Created }
import server/row
import server/row_ids { Id }
import server/verbs { Verbs }
import ./access { AccountName, Accounts, Admin, Identity, Office, Projects, Roles, User }
import ./fields { Name, Paging }

pub fn add_routes(edit router: http.Router<Identity>) {
  router.change("POST /admin/projects", add_project)
  router.query("GET /admin/projects", list_all_projects)
  router.change("PUT /admin/projects/:project/members/:account", set_roles)
  router.query("GET /admin/projects/:project/members", list_members_for_admin)
  router.query("GET /projects", list_own_projects)
  router.query("GET /projects/:project/members", list_members)
}

data NewProject is Json { name: Name }
data Project is Json, Row { id: Id<Projects>, name: Text }

fn add_project(admin: Admin, edit tx: Tx, new: NewProject) -> Created<Project> {
  Created(
    row.required(
      tx.execute_one<Project>(
        "insert into {access.all_projects(admin)} (name) values ({new.name}) returning id, name"
      )
    )
  )
}

fn list_all_projects(admin: Admin, edit tx: Tx, paging: Paging) -> Page<Project> {
  tx.page<Project>(access.all_projects(admin), "id", paging.page())
}

fn list_own_projects(user: User, edit tx: Tx, paging: Paging) -> Page<Project> {
  tx.page<Project>(access.own_projects(user), "id", paging.page())
}

// Replaces all of someone's roles. With none, they've left the project.
fn set_roles(
  admin: Admin,
  edit tx: Tx,
  project: Id<Projects>,
  account: Id<Accounts>,
  roles: Roles,
) {
  access.lock_project(admin, edit tx, project)
  _ = error.found(tx.find<AccountName>(access.all_accounts(admin), account))
  tx.execute("""
    insert into {access.editable_members(admin)}
      (project_id, account_id, manager, drafter, checker, recipient)
    values
      ({project}, {account}, {roles.manager}, {roles.drafter}, {roles.checker}, {roles.recipient})
    on conflict (project_id, account_id) do update set
      manager = excluded.manager, drafter = excluded.drafter,
      checker = excluded.checker, recipient = excluded.recipient
    """)
}

data Member is Json, Row { id: Id<Accounts>, name: Text, roles: Roles }

fn list_members_for_admin(
  admin: Admin,
  edit tx: Tx,
  project: Id<Projects>,
  paging: Paging,
) -> Page<Member> {
  _ = error.found(tx.find<Project>(access.all_projects(admin), project))
  rows: sql.Rows<Member> = """
    select account.id, account.name, manager, drafter, checker, recipient
    from {access.all_members(admin)}
    join {access.all_accounts(admin)} on account.id = member.account_id
    where member.project_id = {project}
    """
  tx.page<Member>(rows, "id", paging.page())
}

fn list_members(office: Office, edit tx: Tx, paging: Paging) -> Page<Member> {
  rows: sql.Rows<Member> = """
    select person.id, person.name, manager, drafter, checker, recipient
    from {access.members(office)}
    join {access.member_names(office)} person on person.id = member.account_id
    """
  tx.page<Member>(rows, "id", paging.page())
}
