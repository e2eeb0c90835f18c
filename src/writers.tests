// Nobody checks a revision whose file they registered on that sheet, then or earlier.
import keys
import sql
import server/scenarios
import ./access { Roles }
import ./helpers { Member, Team, admin, set_roles, sign_in, test_keys, with_team }
import ./old_builds { with_upgrade }

with scenarios
with Keys, keys.KeyChecks = test_keys()

// The ids of the sheets S-101 and S-102.
const s101 = 1
const s102 = 2

// Dee checks too here, as Eli and Fay do, so that a file can have three writers who might.
fn with_three_writers(scene: fn(Team)) {
  with_team(team => {
    dee = team.drafter
    set_roles(dee.project, dee.person, Roles { drafter: true, checker: true })
    expect ["S-101", "S-102"].map(number => dee.add_sheet(number).int_at("id")) == [s101, s102]
    scene(team)
  })
}

fn is_refused_as_writer(checker: Member, revision: Int) -> Bool {
  ["approved", "rejected"].all(verdict => {
    reply = checker.decide(revision, verdict)
    reply.status() == 403 and reply.text_at("code") == "own_revision"
  })
}

test "a checker can't pass their own file once a colleague has registered it again" {
  with_three_writers(team => {
    Team { drafter: dee, eli, fay, checker: cho, .. } = team
    expect cho.decide(dee.register(s101, "A", "F").int_at("id"), "rejected").status() == 201
    again = eli.register(s101, "B", "F")
    expect again.status() == 201 and again.int_at("author_id") == eli.id()

    b = again.int_at("id")
    expect is_refused_as_writer(dee, b)
    expect cho.get("/revisions/{b}").text_at("status") == "pending"

    approval = fay.decide(b, "approved")
    expect approval.status() == 201 and approval.text_at("status") == "current"
    expect is_refused_as_writer(dee, b)
  })
}

test "a revision can have several writers, however many revisions came between" {
  with_three_writers(team => {
    Team { drafter: dee, eli, fay, checker: cho, .. } = team
    expect dee.register(s101, "A", "F").status() == 201
    expect fay.register(s101, "B", "G").status() == 201
    c = eli.register(s101, "C", "F").int_at("id")
    d = fay.register(s101, "D", "F").int_at("id")

    for writer in [dee, eli, fay] { expect is_refused_as_writer(writer, d) }
    expect fay.decide(c, "approved").status() == 201
    expect cho.decide(d, "approved").status() == 201
  })
}

test "registering a file afterward doesn't make anyone a writer of an earlier revision" {
  with_three_writers(team => {
    Team { drafter: dee, eli, .. } = team
    a = dee.register(s101, "A", "F").int_at("id")
    b = eli.register(s101, "B", "F").int_at("id")
    expect eli.decide(a, "approved").status() == 201
    expect is_refused_as_writer(dee, b)
  })
}

test "another sheet or another file doesn't make anyone a writer" {
  with_three_writers(team => {
    Team { drafter: dee, eli, .. } = team
    by_dee = dee.register(s101, "A", "F").int_at("id")
    by_eli = eli.register(s102, "A", "F").int_at("id")
    expect dee.decide(by_eli, "approved").status() == 201
    expect eli.decide(by_dee, "approved").status() == 201
    expect dee.decide(eli.register(s101, "B", "G").int_at("id"), "approved").status() == 201
  })
}

test "a writer stays with a renumbered sheet, and a new sheet that takes its number has none" {
  with_team(team => {
    Team { drafter: dee, checker: cho, eli, .. } = team
    void = dee.add_sheet("S-101").int_at("id")
    expect cho.decide(eli.register(void, "A", "F").int_at("id"), "rejected").status() == 201
    expect dee.correct(void, "VOID").status() == 200
    new = dee.add_sheet("S-101").int_at("id")

    (on_new, on_void) = (dee.register(new, "A", "F"), dee.register(void, "B", "F"))
    expect eli.decide(on_new.int_at("id"), "approved").status() == 201
    expect is_refused_as_writer(eli, on_void.int_at("id"))
  })
}

test "a writer of a superseded revision is told that it's their own" {
  with_three_writers(team => {
    Team { drafter: dee, eli, fay, checker: cho, .. } = team
    expect dee.register(s101, "A", "F").status() == 201
    b = eli.register(s101, "B", "F").int_at("id")
    expect cho.decide(eli.register(s101, "C", "G").int_at("id"), "approved").status() == 201
    expect is_refused_as_writer(dee, b)
    expect fay.decide(b, "approved").text_at("code") == "superseded"
  })
}

test "the database refuses another program's check by an earlier writer" {
  with_three_writers(team => {
    Team { drafter: dee, eli, fay, .. } = team
    expect dee.register(s101, "A", "F").status() == 201
    b = eli.register(s101, "B", "F").int_at("id")
    expect not dee.can_approve_in_database(b)
    expect dee.get("/revisions/{b}").text_at("status") == "pending"
    expect fay.can_approve_in_database(b)
  })
}

// An earlier build could save a name that nobody can see, and Dee's approval of Eli's B, which
// has the file of her own A. So does his C, which is pending.
const old_rows: Sql = """
  insert into account (name) values (U&'!200B' uescape '!');
  insert into member values (1, 10, true, true, true, true);
  update member set checker = true where account_id = 2;
  insert into sheet (project_id, number, title) values (1, 'S-101', 'Deck plan');
  insert into revision
    (project_id, sheet_id, sequence, label, description, file_location, file_sha256, author_id)
  select 1, 1, sequence, label, '', 'deck.pdf', repeat('f', 64), author_id
  from (values (1, 'A', 2), (2, 'B', 8), (3, 'C', 8)) old (sequence, label, author_id);
  insert into revision_check values (1, 2, 'approved', '', 2)
  """

test "what was saved before the rule stands, and a pending revision comes under it" {
  with_upgrade(:before_earlier_writers, [old_rows], team => {
    (dee, nameless) = (team.drafter, Member { person: sign_in(10, "nameless"), project: 1 })
    b = dee.get("/revisions/2")
    expect b.text_at("status") == "current" and b.int_at("checker_id") == dee.id()
    expect dee.issue([2], [nameless.id()]).status() == 201
    expect admin().get("/admin/accounts").text_at("items.9.name") == "\u{200B}"

    expect is_refused_as_writer(dee, 3) and not dee.can_approve_in_database(3)
    expect nameless.decide(3, "approved").status() == 201
  })
}
