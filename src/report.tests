import keys
import tasks
import server/scenarios
import ./access { Roles }
import ./helpers { Team, set_roles, test_keys, time_at, with_team }

with scenarios
with Keys, keys.KeyChecks = test_keys()

const path: Str = "/superseded-acknowledgments"

// Reads the report a line at a time, so that paging is tested too.
fn report(team: Team) -> List<Text> {
  var found = List<Text>(), after = ""
  loop {
    page = team.manager.get("{path}?limit=1&after={after}")
    if page.int_at("items.size") == 0 { return found }
    names = ["recipient_name", "sheet_number", "label", "replacement_label"]
    var line = names.map(name => page.text_at("items.0.{name}")).join(" ")
    if page.json_at("items.0.replacement_sent") == "true" { line.add(" sent") }
    if page.json_at("items.0.replacement_acknowledged") == "true" { line.add(" acknowledged") }
    found.push(line)
    if not page.contains(`"next"`) { return found }
    after = page.text_at("next")
  }
}

fn send(team: Team, revisions: [Int], to: [Int]) -> Int {
  team.drafter.issue(revisions, to).int_at("id")
}

test "the report follows a replacement from its approval to its acknowledgment" {
  with_team(team => {
    sheet = team.drafter.add_sheet("S-1").int_at("id")
    first = send(team, [team.release(sheet, "A")], [team.rae.id(), team.sam.id()])
    _ = team.rae.acknowledge(first)
    b = team.drafter.register(sheet, "B").int_at("id")
    expect report(team).is_empty()

    _ = team.checker.decide(b, "approved")
    expect report(team) == ["Rae S-1 A B"]

    _ = team.sam.acknowledge(first)
    second = send(team, [b], [team.rae.id()])
    expect report(team) == ["Rae S-1 A B sent", "Sam S-1 A B"]

    // B is no longer the replacement, so having been sent it doesn't count.
    c = team.release(sheet, "C")
    expect report(team) == ["Rae S-1 A C", "Sam S-1 A C"]

    _ = team.rae.acknowledge(second)
    _ = team.sam.acknowledge(send(team, [c], [team.sam.id()]))
    expect report(team) == ["Rae S-1 B C"]

    set_roles(team.rae.project, team.rae.person, Roles {})
    expect report(team) == ["Rae S-1 B C"]
  })
}

test "a package of one sheet doesn't clear another" {
  with_team(team => {
    sheets = ["S-1", "S-2"].map(number => team.drafter.add_sheet(number).int_at("id"))
    _ = team.rae.acknowledge(send(team, sheets.map(sheet => team.release(sheet, "A")), [
      team.rae.id(),
    ]))
    newer = sheets.map(sheet => team.release(sheet, "B"))
    expect report(team) == ["Rae S-1 A B", "Rae S-2 A B"]

    _ = team.rae.acknowledge(send(team, [newer[0]], [team.rae.id()]))
    expect report(team) == ["Rae S-2 A B"]
  })
}

test "someone who acknowledges an older package after a newer one is reported" {
  with_team(team => {
    sheet = team.drafter.add_sheet("S-1").int_at("id")
    older = send(team, [team.release(sheet, "A")], [team.rae.id()])
    b = team.release(sheet, "B")
    for id in [send(team, [b], [team.rae.id()]), older] { _ = team.rae.acknowledge(id) }
    expect report(team) == ["Rae S-1 A B sent acknowledged"]

    _ = team.rae.acknowledge(send(team, [b], [team.rae.id()]))
    expect report(team).is_empty()
  })
}

test "only a manager reads the report" {
  with_team(team => {
    for other in [team.drafter, team.checker, team.rae] { expect other.get(path).status() == 403 }
  })
}

test "of acknowledgments that arrive together, and with an approval, the report has the last" {
  set_time_limit(5m)
  with_team(team => {
    sheet = team.drafter.add_sheet("S-1").int_at("id")
    packages = ["A", "B"].map(label => send(team, [team.release(sheet, label)], [team.rae.id()]))
    c = team.drafter.register(sheet, "C").int_at("id")

    // She acknowledges one of them twice.
    first = each(0, 1)
    (replies, approval) = simulate(
      only: [],
      () => tasks.all(
        () => tasks.map_index(3, i => team.rae.acknowledge(packages[(first + i) % 2])),
        () => team.checker.decide(c, "approved"),
      ),
    )

    expect approval.status() == 201 and replies[2].body == replies[0].body
    times = [first, 1 - first].map(i => time_at(replies[i], "acknowledged_at"))
    found = team.manager.get(path)
    last = packages.find(found.int_at("items.0.transmittal_id")) else panic("it's one of hers")
    expect time_at(found, "items.0.acknowledged_at") == times[last]
    expect times[last] >= times[1 - last]
    expect report(team) == ["Rae S-1 {["A", "B"][last]} C"]
  })
}

test "a report that races an acknowledgment and an approval shows one moment" {
  set_time_limit(5m)
  with_team(team => {
    sheet = team.drafter.add_sheet("S-1").int_at("id")
    _ = team.rae.acknowledge(send(team, [team.release(sheet, "A")], [team.rae.id()]))
    second = send(team, [team.release(sheet, "B")], [team.rae.id()])
    c = team.drafter.register(sheet, "C").int_at("id")

    (_, has_settled) = simulate(
      only: [],
      () => tasks.all(
        () => tasks.all(
          () => team.rae.acknowledge(second),
          () => team.checker.decide(c, "approved"),
        ),
        () => comes_to_show_both(team),
      ),
    )
    expect has_settled
  })
}

// Asks again and again. Until then, it may show neither change, the acknowledgment alone or the
// approval alone.
fn comes_to_show_both(team: Team) -> Bool {
  for _ in 0..1000 {
    lines = report(team).join(", ")
    if lines == "Rae S-1 B C" { return true }
    expect ["Rae S-1 A B sent", "", "Rae S-1 A C"].has(lines)
  }

  false
}
