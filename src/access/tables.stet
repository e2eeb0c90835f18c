// Each table's name, and the columns that say whose a row is. Nothing here lets anyone reach one.
part of access

pub type Accounts {}

Accounts is tables.OfMember {
  name = "account"
  member_column = "id"
}

pub Accounts is row_ids.Table {
  Key = Int
  fn column() -> row_ids.Column { Accounts.whole().ids_in("id") }
}

pub type Projects {}
pub Projects is auth.TenantKind { name = "project" }

Projects is tables.OfTenant {
  Tenant = Projects
  name = "project"
  tenant_column = "id"
}

pub Projects is row_ids.Table {
  Key = Int
  fn column() -> row_ids.Column { Projects.whole().ids_in("id") }
}

pub type Members {}

Members is tables.OfTenant {
  Tenant = Projects
  name = "member"
  tenant_column = "project_id"
}

// This has no `admits_if`, which would also hide the names of people who have left.
Members is tables.Admits {
  Row = Roles
  member_column = "account_id"
}

pub type Sheets {}

Sheets is tables.OfTenant {
  Tenant = Projects
  name = "sheet"
  tenant_column = "project_id"
}

pub Sheets is row_ids.Table {
  Key = Int
  fn column() -> row_ids.Column { Sheets.whole().ids_in("id") }
}

pub type Revisions {}

Revisions is tables.OfAuthor {
  Tenant = Projects
  name = "revision"
  tenant_column = "project_id"
  author_column = "author_id"
}

pub Revisions is row_ids.Table {
  Key = Int
  fn column() -> row_ids.Column { Revisions.whole().ids_in("id") }
}

pub type Checks {}

Checks is tables.OfAuthor {
  Tenant = Projects
  name = "revision_check"
  tenant_column = "project_id"
  author_column = "checker_id"
}

pub type Transmittals {}

Transmittals is tables.OfAuthor {
  Tenant = Projects
  name = "transmittal"
  tenant_column = "project_id"
  author_column = "issued_by"
}

pub Transmittals is row_ids.Table {
  Key = Int
  fn column() -> row_ids.Column { Transmittals.whole().ids_in("id") }
}

// A transmittal has an item for each revision in it, and a delivery for each recipient.
pub type Items {}

Items is tables.OfTenant {
  Tenant = Projects
  name = "item"
  tenant_column = "project_id"
}

pub type Deliveries {}

Deliveries is tables.OfTenant {
  Tenant = Projects
  name = "delivery"
  tenant_column = "project_id"
}

pub type Acknowledgments {}

Acknowledgments is tables.OfAuthor {
  Tenant = Projects
  name = "acknowledgment"
  tenant_column = "project_id"
  author_column = "recipient_id"
}

pub type Stops {}

Stops is tables.OfAuthor {
  Tenant = Projects
  name = "stop"
  tenant_column = "project_id"
  author_column = "stopped_by"
}
