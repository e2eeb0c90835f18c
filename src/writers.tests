// Nobody checks a revision whose file they registered on that sheet, then or earlier.
import keys
import sql
import server/db { Schema }
import server/scenarios
import server/test_db
import ./access { Roles }
import ./database
import ./helpers { Member, add_member, add_project, admin, old_member, test_keys, with_server }
import ./main

with scenarios
with Keys, keys.KeyChecks = test_keys()

// Dee, Eli and Fay draft and check, and Cho only checks.
data Studio { dee: Member, eli: Member, fay: Member, cho: Member, s101: Int, s102: Int }

fn with_studio(scene: fn(Studio)) {
  with_server(() => {
    project = add_project("bridge")
    both = Roles { drafter: true, checker: true }
    dee = add_member(project, "dee", both)
    scene(Studio {
      eli: add_member(project, "eli", both),
      fay: add_member(project, "fay", both),
      cho: add_member(project, "cho", Roles { checker: true }),
      s101: dee.add_sheet("S-101").int_at("id"),
      s102: dee.add_sheet("S-102").int_at("id"),
      dee,
    })
  })
}

fn is_refused_as_writer(checker: Member, revision: Int) -> Bool {
  ["approved", "rejected"].all(verdict => {
    reply = checker.decide(revision, verdict)
    reply.status() == 403 and reply.text_at("code") == "own_revision"
  })
}

test "a checker can't pass their own file once a colleague has registered it again" {
  with_studio(studio => {
    Studio { dee, eli, fay, cho, s101, .. } = studio
    expect cho.decide(dee.register(s101, "A", "F").int_at("id"), "rejected").status() == 201
    again = eli.register(s101, "B", "F")
    expect again.status() == 201 and again.int_at("author_id") == eli.id()

    b = again.int_at("id")
    expect is_refused_as_writer(dee, b)
    expect cho.get("/revisions/{b}").text_at("status") == "pending"

    approval = fay.decide(b, "approved")
    expect approval.status() == 201 and approval.text_at("status") == "current"
    expect is_refused_as_writer(dee, b)
  })
}

test "a revision can have several writers, however many revisions came between" {
  with_studio(studio => {
    Studio { dee, eli, fay, cho, s101, .. } = studio
    expect dee.register(s101, "A", "F").status() == 201
    expect fay.register(s101, "B", "G").status() == 201
    c = eli.register(s101, "C", "F").int_at("id")
    d = fay.register(s101, "D", "F").int_at("id")

    for writer in [dee, eli, fay] { expect is_refused_as_writer(writer, d) }
    expect fay.decide(c, "approved").status() == 201
    expect cho.decide(d, "approved").status() == 201
  })
}

test "registering a file afterward doesn't make anyone a writer of an earlier revision" {
  with_studio(studio => {
    Studio { dee, eli, s101, .. } = studio
    a = dee.register(s101, "A", "F").int_at("id")
    b = eli.register(s101, "B", "F").int_at("id")
    expect eli.decide(a, "approved").status() == 201
    expect is_refused_as_writer(dee, b)
  })
}

test "another sheet or another file doesn't make anyone a writer" {
  with_studio(studio => {
    Studio { dee, eli, s101, s102, .. } = studio
    by_dee = dee.register(s101, "A", "F").int_at("id")
    by_eli = eli.register(s102, "A", "F").int_at("id")
    expect dee.decide(by_eli, "approved").status() == 201
    expect eli.decide(by_dee, "approved").status() == 201
    expect dee.decide(eli.register(s101, "B", "G").int_at("id"), "approved").status() == 201
  })
}

test "a writer of a superseded revision is told that it's their own" {
  with_studio(studio => {
    Studio { dee, eli, fay, cho, s101, .. } = studio
    expect dee.register(s101, "A", "F").status() == 201
    b = eli.register(s101, "B", "F").int_at("id")
    expect cho.decide(eli.register(s101, "C", "G").int_at("id"), "approved").status() == 201
    expect is_refused_as_writer(dee, b)
    expect fay.decide(b, "approved").text_at("code") == "superseded"
  })
}

test "the database refuses another program's check by an earlier writer" {
  with_studio(studio => {
    Studio { dee, eli, fay, s101, .. } = studio
    expect dee.register(s101, "A", "F").status() == 201
    b = eli.register(s101, "B", "F").int_at("id")
    expect not dee.can_approve_in_database(b)
    expect dee.get("/revisions/{b}").text_at("status") == "pending"
    expect fay.can_approve_in_database(b)
  })
}

// The migrations up to check_is_not_by_an_earlier_author, and rows that could be saved until then.
// Dee has approved Eli's B, which has the file of her own A. So does his C, which is pending.
const old_steps = 31
const old_rows: Sql = """
  insert into account (name) values ('Dee'), ('Eli'), (U&'!200B' uescape '!');
  insert into project (name) values ('Bridge');
  insert into member select 1, id, true, true, true, true from account;
  insert into sheet (project_id, number, title) values (1, 'S-101', 'Deck plan');
  insert into revision
    (project_id, sheet_id, sequence, label, description, file_location, file_sha256, author_id)
  select 1, 1, sequence, label, '', 'deck.pdf', repeat('f', 64), author_id
  from (values (1, 'A', 1), (2, 'B', 2), (3, 'C', 2)) old (sequence, label, author_id);
  insert into revision_check values (1, 2, 'approved', '', 1)
  """

test "what was saved before the rule stands, and a pending revision comes under it" {
  test_db.run(main.main, database.Migrations.steps[..old_steps], inserts: [old_rows], () => {
    (dee, nameless) = (old_member(1), old_member(3))
    b = dee.get("/revisions/2")
    expect b.text_at("status") == "current" and b.int_at("checker_id") == dee.id()
    expect dee.issue([2], [nameless.id()]).status() == 201
    expect admin().get("/admin/accounts").text_at("items.2.name") == "\u{200B}"

    expect is_refused_as_writer(dee, 3) and not dee.can_approve_in_database(3)
    expect nameless.decide(3, "approved").status() == 201
  })
}
