// Runs generated steps on the server and on a plain model, which is written from the spec's words
// and calls none of the server's code.
import json { Json }
import keys
import server/scenarios
import ./access { Roles }
import ./helpers { Member, Person, add_person, add_project, set_roles, test_keys, with_server }

with scenarios
with Keys, keys.KeyChecks = test_keys()

// These three are in both projects, with roles that come and go.
type Who = ann | bo | cy
type Site = bridge | tunnel
type Sheet = plan | section

// Anyone may register either of these, on either sheet. With none, the file is a new one.
type File = f | g

// Sheets start as S-0 and S-1, so one of these is free at a time.
type Number = Int where 0 <= it <= 2
type Title = deck | piers

// Counts back from the newest revision or transmittal.
type Age = Int where 0 <= it <= 2

// A range of revisions' ids.
type Hundreds = Int where 1 <= it <= 3

type Step =
  | register(Who, Sheet, File?)
  | decide(Who, Age, Bool)
  | issue(Who, Age, Who)
  | acknowledge(Who, Age)
  | catch_up(Who, Who?, Sheet?)
  | stop(Who, Who, Sheet?)
  | correct(Who, Sheet, Number?, Title?)
  | set_roles(Who, Roles)
  | leave(Who)
  | release(Sheet)       // Dee registers a revision, and Cho approves it.
  | issue_all(Who, Who)  // Dee sends these two every current revision.
  | move_ids(Hundreds)   // Later revisions get ids there, as if they'd been imported in any order.

type Steps = List<(Site, Step)> where it.size <= 30
type PageSize = Int where 1 <= it <= 3

data Revision {
  id: Int,
  sheet: Sheet,
  sequence: Int,
  label: Text,
  author_id: Int,
  file: File?,
  status: Text = "pending",
}

data Name { number: Text, title: Text }

// `names` has every sheet's, as they were when it was issued.
data Package { id: Int, revisions: List<Revision>, to: List<Who>, names: List<Name> }
data Acknowledgment { by: Who, package: Package, at: Text }
data Actor { member: Member, roles: Roles }

// Dee and Cho keep their roles, so that there's always someone to move the project on.
type Project {
  people: List<Actor>,
  dee: Actor,
  cho: Actor,
  sheet_ids: List<Int>,
  names: List<Name>,
  revisions: List<Revision> = [],
  packages: List<Package> = [],
  acknowledgments: List<Acknowledgment> = [],  // oldest first
  stops: List<(Who, Sheet)> = [],
}

// ## Steps

fn Project.actor(self, who: Who) -> Actor { copy @people[Int(who)] }

// The status for someone who lacks the role that a route needs.
fn Actor.refusal(self) -> Int {
  if @roles == (Roles {}) { 404 } else { 403 }
}

fn Project.register(edit self, by: Actor, sheet: Sheet, file: File?) {
  label = "R{@revisions.size}"
  reply = by.member.register(@sheet_ids[Int(sheet)], label, file?.name)
  expect reply.status() == if by.roles.drafter { 201 } else { by.refusal() }
  if not by.roles.drafter { return }

  (id, sequence) = (reply.int_at("id"), @revisions.count(other => other.sheet == sheet) + 1)
  @revisions.push(Revision { id, sheet, sequence, label, author_id: by.member.id(), file })
}

fn Project.is_writer(self, person: Actor, at: Int) -> Bool {
  revision = @revisions[at]
  id = person.member.id()
  revision.author_id == id
    or (revision.file is not none and @revisions[..at].any(earlier => {
      earlier.author_id == id and earlier.sheet == revision.sheet and earlier.file == revision.file
    }))
}

fn Project.decide(edit self, by: Actor, at: Int, approves: Bool) {
  revision = copy @revisions.get(at) else return
  is_writer = @is_writer(by, at)
  if is_writer { expect not by.member.can_approve_in_database(revision.id) }

  reply = by.member.decide(revision.id, if approves { "approved" } else { "rejected" })
  expected = if not by.roles.checker {
    by.refusal()
  } else if is_writer {
    403
  } else if revision.status != "pending" {
    409
  } else {
    201
  }

  expect reply.status() == expected
  if by.roles.checker and is_writer { expect reply.text_at("code") == "own_revision" }
  if expected != 201 { return }

  @revisions[at].status = if approves { "current" } else { "rejected" }
  for i in 0..at {
    if approves and @revisions[i].sheet == revision.sheet { @revisions[i].status = "superseded" }
  }
}

fn Project.issue(edit self, by: Actor, take revisions: List<Revision>, take to: List<Who>) {
  reply = by.member.issue(revisions.map(r => r.id), to.map(who => @actor(who).member.id()))
  expected = if not by.roles.drafter {
    by.refusal()
  } else if to.any(who => not @actor(who).roles.recipient) {
    422
  } else if revisions.any(revision => revision.status != "current") {
    409
  } else {
    201
  }

  expect reply.status() == expected
  if expected == 201 {
    @stops.retain(((who, sheet)) => not (to.has(who) and revisions.any(r => r.sheet == sheet)))
    @packages.push(Package { id: reply.int_at("id"), revisions, to, names: @names })
  }
}

fn Project.acknowledged_at(self, who: Who, package: Package) -> Text? {
  copy (try @acknowledgments.first_where(a => a.by == who and a.package.id == package.id)).at
}

fn Project.acknowledge(edit self, who: Who, at: Int) {
  package = copy @packages.get(at) else return
  by = @actor(who)
  reply = by.member.acknowledge(package.id)
  expected = if not by.roles.recipient {
    by.refusal()
  } else if package.to.has(who) {
    200
  } else {
    404
  }

  expect reply.status() == expected
  if expected != 200 { return }

  expect json.decode<List<Item>>(reply.json_at("items")) == package.items()
  if @acknowledged_at(who, package) is some(first) {
    expect reply.text_at("acknowledged_at") == first
  } else {
    expect reply.is_time_near("acknowledged_at", 0s)
    @acknowledgments.push(Acknowledgment { by: who, package, at: reply.text_at("acknowledged_at") })
  }
}

fn Project.catch_up(edit self, by: Actor, only_who: Who?, only_sheet: Sheet?) {
  recipient_ids = only_who.map(who => List.filled(1, @actor(who).member.id()))
  reply = by.member.catch_up(recipient_ids, @ids_for(only_sheet))
  expected = if not by.roles.drafter {
    by.refusal()
  } else if only_who is some(who) and not @actor(who).roles.recipient {
    422
  } else {
    200
  }

  expect reply.status() == expected
  if expected != 200 { return }

  var issued = List<Package>()
  for who in Who.all.filter(who => who == (only_who else who)) {
    revisions = Sheet.all
      .filter(sheet => sheet == (only_sheet else sheet) and @holding(who, sheet)?.state == "unsent")
      .filter_map(sheet => @current(sheet))
    if revisions.is_empty() or not @actor(who).roles.recipient { continue }
    if issued.find_where(package => package.revisions == revisions) is some(at) {
      issued[at].to.push(who)
    } else {
      id = reply.int_at("transmittals.{issued.size}.id")
      issued.push(Package { id, revisions, to: [who], names: @names })
    }
  }

  expect reply.int_at("transmittals.size") == issued.size
  for at, package in issued {
    @packages.push(package)
    expect reply.int_at("transmittals.{at}.number") == @packages.size
  }
}

fn Project.stop(edit self, by: Actor, who: Who, only_sheet: Sheet?) {
  reply = by.member.stop(@actor(who).member.id(), @ids_for(only_sheet))
  expect reply.status() == if by.roles.drafter { 200 } else { by.refusal() }
  if not by.roles.drafter { return }

  before = @stops.size
  for sheet in Sheet.all.filter(sheet => sheet == (only_sheet else sheet)) {
    if @holding(who, sheet) is not none { @stops.push_unique((who, sheet)) }
  }

  expect reply.int_at("stopped") == @stops.size - before
}

fn Project.correct(edit self, by: Actor, sheet: Sheet, number: Text?, title: Text?) {
  reply = by.member.correct(@sheet_ids[Int(sheet)], number, title)
  expected = if not by.roles.drafter {
    by.refusal()
  } else if number is none and title is none {
    400
  } else if Sheet.all.any(other => other != sheet and number == some(@names[Int(other)].number)) {
    409
  } else {
    200
  }

  expect reply.status() == expected
  if expected != 200 { return }

  if number is some(text) { @names[Int(sheet)].number = text }
  if title is some(text) { @names[Int(sheet)].title = text }
}

fn Project.ids_for(self, only_sheet: Sheet?) -> List<Int>? { [@sheet_ids[Int(try only_sheet)]] }

fn Project.give_roles(edit self, who: Who, roles: Roles) {
  edit actor = @people[Int(who)]
  set_roles(actor.member.project, actor.member.person, roles)
  actor.roles = roles
}

fn Project.take_step(edit self, step: Step) {
  match step {
    :register(who, sheet, file) => @register(@actor(who), sheet, file)
    :decide(who, age, approves) => @decide(@actor(who), @revisions.size - 1 - age, approves)
    :issue(who, age, to) => if @revisions.get(@revisions.size - 1 - age) is some(revision) {
      @issue(@actor(who), [revision], [to])
    }
    :acknowledge(who, age) => @acknowledge(who, @packages.size - 1 - age)
    :catch_up(by, who, sheet) => @catch_up(@actor(by), who, sheet)
    :stop(by, who, sheet) => @stop(@actor(by), who, sheet)
    :correct(by, sheet, number, title) =>
      @correct(@actor(by), sheet, number.map(n => "S-{n}"), title.map(one => "{one.name}"))
    :set_roles(who, roles) => @give_roles(who, roles)
    :leave(who) => @give_roles(who, Roles {})
    :release(sheet) => {
      @register(@dee, sheet, none)
      @decide(@cho, @revisions.size - 1, true)
    }
    :issue_all(one, other) => {
      current = @revisions.filter(revision => revision.status == "current")
      if not current.is_empty() {
        @issue(@dee, current, Who.all.filter(p => p == one or p == other))
      }
    }
    :move_ids(hundreds) => expect helpers.database_accepts(
      "select setval('revision_id_seq', {hundreds} * 100 + count(*)) from revision"
    )
  }
}

// ## What the server should then show

data Line is Json {
  recipient_id: Int,
  recipient_name: Text,
  sheet_id: Int,
  sheet_number: Text,
  revision_id: Int,
  label: Text,
  transmittal_id: Int,
  acknowledged_at: Text,
  replacement_id: Int,
  replacement_label: Text,
  replacement_sent: Bool,
  replacement_acknowledged: Bool,
}

// A line of the distribution.
data Holding is Json {
  recipient_id: Int,
  recipient_name: Text,
  sheet_id: Int,
  sheet_number: Text,
  current_revision_id: Int,
  current_label: Text,
  transmittal_id: Int,
  sent_label: Text,
  state: Text,
}

data Status is Json { id: Int, sequence: Int, status: Text }
data Item is Json { revision_id: Int, sheet_number: Text, sheet_title: Text }

data Current is Json {
  id: Int,
  number: Text,
  title: Text,
  current_revision_id: Int?,
  current_sequence: Int?,
}

data Received is Json { id: Int, acknowledged_at: Text? }
data Page<T> { items: List<T>, next: Text? }

Page<T: Json> is Json

fn read_pages<T: Json + Owned + Copy>(reader: Member, path: Str, size: PageSize) -> List<T> {
  var items = List<T>(), after = ""
  loop {
    page = json.decode<Page<T>>(reader.get("{path}?limit={size}&after={after}").body)
    expect if page.next is none { page.items.size <= size } else { page.items.size == size }
    items.extend(page.items)
    after = page.next else return items
  }
}

fn Package.holds(self, id: Int) -> Bool { @revisions.any(revision => revision.id == id) }

fn Package.items(self) -> List<Item> {
  items = @revisions.map(revision => {
    name = @names[Int(revision.sheet)]
    Item { revision_id: revision.id, sheet_number: name.number, sheet_title: name.title }
  })

  items.sorted_by(item => item.sheet_number[..])
}

fn Project.current(self, sheet: Sheet) -> Revision? {
  copy try @revisions.first_where(r => r.sheet == sheet and r.status == "current")
}

fn Project.line(self, who: Who, sheet: Sheet) -> Line? {
  accepted = @acknowledgments.filter(each => each.by == who)
  last = try accepted.last_where(each => each.package.revisions.any(r => r.sheet == sheet))
  held = try last.package.revisions.first_where(revision => revision.sheet == sheet)
  if not @revisions.any(r => r.id == held.id and r.status == "superseded") { return none }

  replacement = @current(sheet) else panic("something superseded it")
  Line {
    recipient_id: @actor(who).member.id(),
    recipient_name: who.name,
    sheet_id: @sheet_ids[Int(sheet)],
    sheet_number: @names[Int(sheet)].number,
    revision_id: held.id,
    label: held.label,
    transmittal_id: last.package.id,
    acknowledged_at: last.at,
    replacement_id: replacement.id,
    replacement_label: replacement.label,
    replacement_sent: @packages.any(
      package => package.to.has(who) and package.holds(replacement.id)
    ),
    replacement_acknowledged: accepted.any(each => each.package.holds(replacement.id)),
  }
}

// This doesn't ask whether they're still a recipient.
fn Project.holding(self, who: Who, sheet: Sheet) -> Holding? {
  own = @packages.filter(package => package.to.has(who))
  latest = try own.last_where(package => package.revisions.any(r => r.sheet == sheet))
  sent = try latest.revisions.first_where(revision => revision.sheet == sheet)
  current = @current(sheet) else panic("a revision of it went out")
  state = if @stops.has((who, sheet)) {
    "stopped"
  } else if not own.any(package => package.holds(current.id)) {
    "unsent"
  } else if @acknowledgments.any(each => each.by == who and each.package.holds(current.id)) {
    "acknowledged"
  } else {
    "unacknowledged"
  }

  Holding {
    recipient_id: @actor(who).member.id(),
    recipient_name: who.name,
    sheet_id: @sheet_ids[Int(sheet)],
    sheet_number: @names[Int(sheet)].number,
    current_revision_id: current.id,
    current_label: current.label,
    transmittal_id: latest.id,
    sent_label: sent.label,
    state,
  }
}

fn Project.compare(self, page_size: PageSize) {
  manager = @cho.member
  expect read_pages<Line>(manager, "/superseded-acknowledgments", page_size)
    == Who.all.flat_map(who => Sheet.all.filter_map(sheet => @line(who, sheet)))

  recipients = Who.all.filter(who => @actor(who).roles.recipient)
  expect read_pages<Holding>(manager, "/distribution", page_size)
    == recipients.flat_map(who => Sheet.all.filter_map(sheet => @holding(who, sheet)))

  // The proofs take `current_sequence` on trust, so it's compared as well as each status.
  by_number = Sheet.all.sorted_by(sheet => @names[Int(sheet)].number[..])
  expect read_pages<Current>(manager, "/sheets", 3) == by_number.map(sheet => Current {
    id: @sheet_ids[Int(sheet)],
    number: @names[Int(sheet)].number,
    title: @names[Int(sheet)].title,
    current_revision_id: @current(sheet)?.id,
    current_sequence: @current(sheet)?.sequence,
  })

  for sheet in Sheet.all {
    history =
      json.decode<Page<Status>>(manager.get("/sheets/{@sheet_ids[Int(sheet)]}/revisions").body)
    expect history.items == @revisions
      .filter(r => r.sheet == sheet)
      .map(r => Status { id: r.id, sequence: r.sequence, status: r.status })
  }

  expect manager.get("/pending-revisions").int_at("items.size")
    == @revisions.count(revision => revision.status == "pending")
}

fn Project.compare_inboxes(self, page_size: PageSize) {
  for who in Who.all {
    reader = @actor(who)
    if not reader.roles.recipient {
      expect reader.member.get("/inbox").status() == reader.refusal()
      continue
    }

    own = @packages.filter(package => package.to.has(who)).reversed()
    expect read_pages<Received>(reader.member, "/inbox", page_size) == own.map(package => Received {
      id: package.id,
      acknowledged_at: @acknowledged_at(who, package),
    })
  }
}

fn Project.compare_transmittals(self) {
  for package in @packages {
    shown = @cho.member.get("/transmittals/{package.id}").json_at("items")
    expect json.decode<List<Item>>(shown) == package.items()
  }
}

// ## The tests

// Random steps seldom get this far by themselves. It leaves Bo two packages, with different
// revisions of one sheet, to acknowledge in either order, and the report with several lines. The
// later of those revisions has the lower id.
const opening: List<Step> = [
  :move_ids(2),
  :release(:plan),
  :release(:section),
  :issue_all(:bo, :cy),
  :acknowledge(:cy, 0),
  :issue_all(:ann, :ann),
  :acknowledge(:ann, 0),
  :move_ids(1),
  :release(:plan),
  :move_ids(2),
  :issue_all(:bo, :cy),
]

fn join(project: Int, person: Person, roles: Roles) -> Actor {
  set_roles(project, person, roles)
  Actor { member: Member { person, project }, roles }
}

fn open_project(site: Site, people: [Person], roles: [Roles]) -> Project {
  id = add_project(site.name)
  dee = join(id, add_person("dee"), Roles { drafter: true })
  var project = Project {
    people: Who.all.map(who => join(id, people[Int(who)], roles[Int(who)])),
    sheet_ids: Sheet.all.map(sheet => dee.member.add_sheet("S-{Int(sheet)}").int_at("id")),
    names: Sheet.all.map(sheet => Name { number: "S-{Int(sheet)}", title: "dee's plan" }),
    cho: join(id, add_person("cho"), Roles { checker: true, manager: true }),
    dee,
  }

  for step in opening { project.take_step(step) }
  project
}

test "the server agrees with a plain model" (steps: Steps, page_size: PageSize) {
  set_time_limit(5m)
  with_server(() => {
    people = Who.all.map(who => add_person(who.name))
    most = Roles { drafter: true, checker: true, recipient: true }
    roles = [Roles { ..most, manager: true }, most, Roles { recipient: true }]
    var projects: List<Project> = [
      open_project(:bridge, people, roles),
      open_project(:tunnel, people, roles.reversed()),
    ]
    for (site, step) in steps {
      projects[Int(site)].take_step(step)
      projects[Int(site)].compare(page_size)
    }

    for project in projects {
      project.compare(page_size)
      project.compare_inboxes(page_size)
      project.compare_transmittals()
    }
  })
}

type Registrations = List<(Who, Sheet, File, Bool?)> where it.size <= 10

// The steps above seldom have a file come round again. Here it often does, and Cho may give each
// revision a verdict as it arrives. Then everyone tries to check every revision.
test "just a revision's writers are kept from checking it" (
  registrations: Registrations,
  approves: Bool,
) {
  set_time_limit(5m)
  with_server(() => {
    people = Who.all.map(who => add_person(who.name))
    every_role = Roles { manager: true, drafter: true, checker: true, recipient: true }
    var project = open_project(:bridge, people, [every_role; 3])
    first = project.revisions.size
    for (who, sheet, file, verdict) in registrations {
      project.take_step(:register(who, sheet, file))
      if verdict is some(is_approved) {
        project.decide(project.cho, project.revisions.size - 1, is_approved)
      }
    }

    for at in first..project.revisions.size {
      for who in Who.all { project.decide(project.actor(who), at, approves) }
    }

    project.compare(3)
  })
}
