import keys
import sql
import server/scenarios { Reply }
import server/test_db
import ./helpers { add_member, set_roles, test_keys, with_team }

with scenarios
with Keys, keys.KeyChecks = test_keys()

const count_rows: Sql = """
  select (select string_agg(number, ' ' order by id) from sheet), (select count(*) from sheet) + (select count(*) from revision)
    + (select count(*) from revision_check) + (select count(*) from transmittal)
    + (select count(*) from acknowledgment) + (select count(*) from stop)
  """

// Each request is a valid one, so only the caller's roles decide.
test "every mix of roles reaches just the routes that README.md gives it" {
  set_time_limit(5m)
  (manager, drafter) = (each(false, true), each(false, true))
  (checker, recipient) = (each(false, true), each(false, true))
  is_in_office = manager or drafter or checker

  with_team(team => {
    ann = add_member(team.rae.project, "ann", Roles { recipient: true })
    sheet = team.drafter.add_sheet("S-1").int_at("id")
    current = team.release(sheet, "A")
    package = team.drafter.issue([current], [ann.id()]).int_at("id")
    pending = team.drafter.register(sheet, "B").int_at("id")
    set_roles(ann.project, ann.person, Roles { manager, drafter, checker, recipient })

    // Her roles in another project count for nothing here.
    every_role = Roles { manager: true, drafter: true, checker: true, recipient: true }
    set_roles(helpers.add_project("tunnel"), ann.person, every_role)

    refusal = if is_in_office or recipient { 403 } else { 404 }
    office_paths = [
      "/members",
      "/sheets",
      "/sheets/{sheet}",
      "/sheets/{sheet}/revisions",
      "/revisions/{current}",
      "/pending-revisions",
      "/transmittals",
      "/transmittals/{package}",
      "/transmittals/{package}/acknowledgments",
      "/distribution",
    ]
    for path in office_paths {
      expect ann.get(path).status() == if is_in_office { 200 } else { refusal }
    }

    for path in ["/inbox", "/inbox/{package}"] {
      expect ann.get(path).status() == if recipient { 200 } else { refusal }
    }

    expect ann.get("/superseded-acknowledgments").status() == if manager { 200 } else { refusal }

    expect_write(if drafter { 201 } else { refusal }, () => ann.add_sheet("S-2"))
    expect_write(if drafter { 200 } else { refusal }, () => ann.correct(sheet, "S-3"))
    expect_write(if drafter { 201 } else { refusal }, () => ann.register(sheet, "C"))
    expect_write(if drafter { 201 } else { refusal }, () => ann.issue([current], [team.rae.id()]))
    expect_write(if checker { 201 } else { refusal }, () => ann.decide(pending, "approved"))
    expect_write(if recipient { 200 } else { refusal }, () => ann.acknowledge(package))
    expect_write(if drafter { 200 } else { refusal }, () => ann.stop(ann.id()))

    expect team.drafter.issue([team.release(sheet, "D")], [team.sam.id()]).status() == 201
    _ = team.release(sheet, "E")
    expect_write(if drafter { 200 } else { refusal }, () => ann.catch_up())
  })
}

// It has to save something exactly if it's accepted.
fn expect_write(status: Int, send: fn() -> Reply) {
  before = test_db.rows(count_rows)
  expect send().status() == status
  expect (test_db.rows(count_rows) != before) == (status < 300)
}
