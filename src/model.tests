// Runs generated steps on the server and on a plain model, which is written from the spec's words
// and calls none of the server's code.
import json { Json }
import keys
import server/scenarios
import ./access { Roles }
import ./helpers { Member, add_member, add_project, test_keys, with_server }

with scenarios
with Keys, keys.KeyChecks = test_keys()

// Ann holds every role, Bo all but manager, and Cy is only a recipient.
type Who = ann | bo | cy
type Sheet = plan | section

// Counts back from the newest revision or transmittal.
type Age = Int where 0 <= it <= 2

type Step =
  | register(Who, Sheet)
  | decide(Who, Age, Bool)
  | issue(Who, Age, Who)
  | acknowledge(Who, Age)
  | release(Sheet)       // Ann registers a revision, and Bo approves it.
  | issue_all(Who, Who)  // Ann sends these two every current revision.

type Steps = List<Step> where it.size <= 30

data Revision { id: Int, sheet: Sheet, author: Who, status: Text = "pending" }
data Package { id: Int, revisions: List<Revision>, to: List<Who> }

data Line is Json {
  recipient_id: Int,
  revision_id: Int,
  replacement_id: Int,
  replacement_sent: Bool,
  replacement_acknowledged: Bool,
}

data Status is Json { status: Text }
data Report is Json { items: List<Line> }
data History is Json { items: List<Status> }

type World {
  people: List<Member>,
  sheet_ids: List<Int>,
  revisions: List<Revision> = [],
  packages: List<Package> = [],
  acknowledged: List<(Who, Int)> = [],  // positions in `packages`, oldest first
}

fn World.register(edit self, who: Who, sheet: Sheet) {
  reply = @people[Int(who)].register(@sheet_ids[Int(sheet)], "R{@revisions.size}")
  expect reply.status() == if who == :cy { 403 } else { 201 }
  if who != :cy {
    @revisions.push(Revision { id: reply.int_at("id"), sheet, author: who })
  }
}

fn World.decide(edit self, who: Who, at: Int, approves: Bool) {
  revision = copy @revisions.get(at) else return
  reply = @people[Int(who)].decide(revision.id, if approves { "approved" } else { "rejected" })
  is_barred = who == :cy or who == revision.author
  expected = if is_barred { 403 } else if revision.status != "pending" { 409 } else { 201 }
  expect reply.status() == expected
  if expected != 201 { return }

  @revisions[at].status = if approves { "current" } else { "rejected" }
  for i in 0..at {
    if approves and @revisions[i].sheet == revision.sheet { @revisions[i].status = "superseded" }
  }
}

fn World.issue(edit self, who: Who, take revisions: List<Revision>, take to: List<Who>) {
  reply = @people[Int(who)].issue(revisions.map(r => r.id), to.map(p => @people[Int(p)].id()))
  is_stale = revisions.any(revision => revision.status != "current")
  expected = if who == :cy { 403 } else if is_stale { 409 } else { 201 }
  expect reply.status() == expected
  if expected == 201 {
    @packages.push(Package { id: reply.int_at("id"), revisions, to })
  }
}

fn World.acknowledge(edit self, who: Who, at: Int) {
  package = @packages.get(at) else return
  reply = @people[Int(who)].acknowledge(package.id)
  expect reply.status() == if package.to.has(who) { 200 } else { 404 }
  if not package.to.has(who) { return }

  shown = List.filled_by(reply.int_at("items.size"), i => reply.int_at("items.{i}.revision_id"))
  expect shown.sorted() == package.revisions.map(revision => revision.id).sorted()
  @acknowledged.push_unique((who, at))
}

fn World.take_step(edit self, step: Step) {
  match step {
    :register(who, sheet) => @register(who, sheet)
    :decide(who, age, approves) => @decide(who, @revisions.size - 1 - age, approves)
    :issue(who, age, to) => if @revisions.get(@revisions.size - 1 - age) is some(revision) {
      @issue(who, [revision], [to])
    }
    :acknowledge(who, age) => @acknowledge(who, @packages.size - 1 - age)
    :release(sheet) => {
      @register(:ann, sheet)
      @decide(:bo, @revisions.size - 1, true)
    }
    :issue_all(one, other) => {
      current = @revisions.filter(revision => revision.status == "current")
      if not current.is_empty() {
        @issue(:ann, current, Who.all.filter(p => p == one or p == other))
      }
    }
  }
}

fn Package.holds(self, id: Int) -> Bool { @revisions.any(revision => revision.id == id) }

fn World.line(self, who: Who, sheet: Sheet) -> Line? {
  accepted = @acknowledged.filter(each => each.0 == who).map(each => copy @packages[each.1])
  in_order = accepted.flat_map(package => copy package.revisions)
  last = try in_order.last_where(revision => revision.sheet == sheet)
  if not @revisions.any(r => r.id == last.id and r.status == "superseded") { return none }

  replacement = @revisions.first_where(r => r.sheet == sheet and r.status == "current")
    else panic("something superseded it")
  Line {
    recipient_id: @people[Int(who)].id(),
    revision_id: last.id,
    replacement_id: replacement.id,
    replacement_sent: @packages.any(
      package => package.to.has(who) and package.holds(replacement.id)
    ),
    replacement_acknowledged: accepted.any(package => package.holds(replacement.id)),
  }
}

fn World.compare(self) {
  manager = @people[0]
  report = json.decode<Report>(manager.get("/superseded-acknowledgments").body)
  expect report.items == Who.all.flat_map(who => Sheet.all.filter_map(sheet => @line(who, sheet)))

  for sheet in Sheet.all {
    history = json.decode<History>(manager.get("/sheets/{@sheet_ids[Int(sheet)]}/revisions").body)
    expected = @revisions.filter(revision => revision.sheet == sheet)
    expect history.items.map(each => copy each.status) == expected.map(each => copy each.status)
  }

  expect manager.get("/pending-revisions").int_at("items.size")
    == @revisions.count(revision => revision.status == "pending")
}

// Random steps seldom get this far by themselves. It leaves Bo two packages, with different
// revisions of one sheet, to acknowledge in either order.
const opening: List<Step> = [
  :release(:plan),
  :release(:section),
  :issue_all(:bo, :cy),
  :acknowledge(:cy, 0),
  :release(:plan),
  :issue_all(:bo, :cy),
]

test "the server agrees with a plain model" (steps: Steps) {
  set_time_limit(5m)
  with_server(() => {
    project = add_project("Bridge")
    roles = Roles { drafter: true, checker: true, recipient: true }
    people = [
      add_member(project, "ann", Roles { ..roles, manager: true }),
      add_member(project, "bo", roles),
      add_member(project, "cy", Roles { recipient: true }),
    ]
    sheet_ids = Sheet.all.map(sheet => people[0].add_sheet("S-{Int(sheet)}").int_at("id"))
    var world = World { people: copy people[..], sheet_ids }
    for step in opening { world.take_step(step) }
    for step in steps {
      world.take_step(step)
      world.compare()
    }
  })
}
