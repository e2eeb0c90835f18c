// The job that the tests of the distribution, catch-ups and stops start from.
import json { Json }
import server/scenarios { Reply }
import ./helpers { Member, Team, with_team }

// The ids of the sheets S-1, S-2 and S-3, and of S-1's revision B.
pub const s1 = 1
pub const s2 = 2
pub const s3 = 3
pub const s1_b = 4

// Transmittal 1 sent A of S-1 and S-2 to Rae, Sam and Tom, and 2 sent A of S-3 to Sam. Rae
// acknowledged 1, and then B of S-1 and S-3 were approved. Uma has been sent nothing.
pub fn with_trial(scene: fn(Team)) {
  with_team(team => {
    Team { drafter, rae, sam, tom, .. } = team
    sheets = ["S-1", "S-2", "S-3"].map(number => drafter.add_sheet(number).int_at("id"))
    expect sheets == [s1, s2, s3]

    a = sheets.map(sheet => team.release(sheet, "A"))
    expect drafter.issue(a[..2], [rae.id(), sam.id(), tom.id()]).int_at("id") == 1
    expect drafter.issue(a[2..], [sam.id()]).int_at("id") == 2
    expect rae.acknowledge(1).status() == 200
    expect team.release(s1, "B") == s1_b
    _ = team.release(s3, "B")
    scene(team)
  })
}

data Line is Json { recipient_name: Text, sheet_number: Text, state: Text }

// One page of the distribution, with each line as in "Rae S-1 unsent".
pub fn lines(reader: Member, query: Str = "") -> List<Text> {
  json.decode<List<Line>>(reader.get("/distribution?{query}").json_at("items"))
    .map(line => "{line.recipient_name} {line.sheet_number} {line.state}")
}

pub const opening_lines: List<Text> = [
  "Rae S-1 unsent",
  "Rae S-2 acknowledged",
  "Sam S-1 unsent",
  "Sam S-2 unacknowledged",
  "Sam S-3 unsent",
  "Tom S-1 unsent",
  "Tom S-2 unacknowledged",
]

data Item is Json { sheet_number: Text, label: Text }
data Addressee is Json { name: Text }
data Transmittal is Json { number: Int, items: List<Item>, recipients: List<Addressee> }

// What a catch-up issued, with each transmittal as in "3: S-1 B to Rae, Tom".
pub fn issued(team: Team, reply: Reply) -> List<Text> {
  expect reply.status() == 200
  List.filled_by(reply.int_at("transmittals.size"), i => {
    id = reply.int_at("transmittals.{i}.id")
    shown = json.decode<Transmittal>(team.drafter.get("/transmittals/{id}").body)
    items = shown.items.map(item => "{item.sheet_number} {item.label}").join(", ")
    names = shown.recipients.map(person => copy person.name).join(", ")
    "{shown.number}: {items} to {names}"
  })
}
