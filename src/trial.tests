// The job that the tests of the distribution, catch-ups and stops start from.
import json { Json }
import server/scenarios { Reply }
import ./access { Roles }
import ./helpers { Member, Team, add_member, add_project, with_server }

// Dee is the team's drafter, and Cho its checker and manager. `sheets` has S-1, S-2 and S-3.
pub data Trial { team: Team, tom: Member, uma: Member, sheets: List<Int>, s1_b: Int }

// Transmittal 1 sent A of S-1 and S-2 to Rae, Sam and Tom, and 2 sent A of S-3 to Sam. Rae
// acknowledged 1, and then B of S-1 and S-3 were approved.
pub fn with_trial(scene: fn(Trial)) {
  with_server(() => {
    project = add_project("Bridge")
    drafter = add_member(project, "Dee", Roles { drafter: true })
    cho = add_member(project, "Cho", Roles { checker: true, manager: true })
    [rae, sam, tom, uma] = ["Rae", "Sam", "Tom", "Uma"].map(
      name => add_member(project, name, Roles { recipient: true })
    ) else panic("there are four")
    team = Team { manager: cho, drafter, checker: cho, rae, sam }

    sheets = ["S-1", "S-2", "S-3"].map(number => drafter.add_sheet(number).int_at("id"))
    a = sheets.map(sheet => team.release(sheet, "A"))
    expect drafter.issue(a[..2], [rae.id(), sam.id(), tom.id()]).int_at("id") == 1
    expect drafter.issue(a[2..], [sam.id()]).int_at("id") == 2
    expect rae.acknowledge(1).status() == 200
    s1_b = team.release(sheets[0], "B")
    _ = team.release(sheets[2], "B")
    scene(Trial { team, tom, uma, sheets, s1_b })
  })
}

data Line is Json { recipient_name: Text, sheet_number: Text, state: Text }

// One page of the distribution, with each line as in "Rae S-1 unsent".
pub fn lines(reader: Member, query: Str = "") -> List<Text> {
  json.decode<List<Line>>(reader.get("/distribution?{query}").json_at("items"))
    .map(line => "{line.recipient_name} {line.sheet_number} {line.state}")
}

pub const opening_lines: List<Text> = [
  "Rae S-1 unsent",
  "Rae S-2 acknowledged",
  "Sam S-1 unsent",
  "Sam S-2 unacknowledged",
  "Sam S-3 unsent",
  "Tom S-1 unsent",
  "Tom S-2 unacknowledged",
]

data Item is Json { sheet_number: Text, label: Text }
data Addressee is Json { name: Text }
data Transmittal is Json { number: Int, items: List<Item>, recipients: List<Addressee> }

// What a catch-up issued, with each transmittal as in "3: S-1 B to Rae, Tom".
pub fn Trial.issued(self, reply: Reply) -> List<Text> {
  expect reply.status() == 200
  List.filled_by(reply.int_at("transmittals.size"), i => {
    id = reply.int_at("transmittals.{i}.id")
    shown = json.decode<Transmittal>(@team.drafter.get("/transmittals/{id}").body)
    items = shown.items.map(item => "{item.sheet_number} {item.label}").join(", ")
    names = shown.recipients.map(person => copy person.name).join(", ")
    "{shown.number}: {items} to {names}"
  })
}
