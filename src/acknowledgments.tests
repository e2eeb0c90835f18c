import keys
import tasks
import server/scenarios { wait }
import ./access { Roles }
import ./helpers { Team, database_accepts, set_roles, test_keys, with_team }

with scenarios
with Keys, keys.KeyChecks = test_keys()

// Issues revision A of a new sheet, and returns the transmittal's id.
fn send_sheet(team: Team, number: Str, to: [Int]) -> Int {
  revision = team.release(team.drafter.add_sheet(number).int_at("id"), "A")
  team.drafter.issue([revision], to).int_at("id")
}

test "recipients see and acknowledge only their own packages" {
  with_team(team => {
    for_both = send_sheet(team, "S-101", [team.rae.id(), team.sam.id()])
    for_rae = send_sheet(team, "S-102", [team.rae.id()])
    expect team.rae.get("/inbox").int_at("items.size") == 2
    expect team.sam.get("/inbox").int_at("items.size") == 1
    expect team.sam.get("/inbox/{for_rae}").status() == 404
    expect team.sam.acknowledge(for_rae).status() == 404
    expect team.sam.get("/transmittals/{for_both}").status() == 403
    expect team.manager.acknowledge(for_both).status() == 403

    expect team.rae.acknowledge(for_both).is_time_near("acknowledged_at", 0s)
    seen = team.sam.get("/inbox/{for_both}")
    expect seen.json_at("acknowledged_at") == "null" and not seen.contains("Rae")
    expect seen.int_at("items.size") == 1 and seen.text_at("items.0.sheet_number") == "S-101"

    receipts = team.manager.get("/transmittals/{for_both}/acknowledgments")
    expect receipts.is_time_near("recipients.0.acknowledged_at", 0s)
    expect receipts.json_at("recipients.1.acknowledged_at") == "null"

    set_roles(team.sam.project, team.sam.person, Roles {})
    expect team.sam.acknowledge(for_both).status() == 404
  })
}

test "an acknowledgment keeps its time and its exact set, after a new revision and a repeat" {
  with_team(team => {
    id = send_sheet(team, "S-101", [team.rae.id(), team.sam.id()])
    replies = tasks.map_index(2, _ => team.rae.acknowledge(id))
    accepted = replies[0]
    expect accepted.text_at("items.0.label") == "A" and replies[1].body == accepted.body

    wait(1h)
    expect team.drafter.issue([team.release(1, "B")], [team.rae.id()]).status() == 201
    expect team.rae.acknowledge(id).body == accepted.body
    expect team.rae.get("/inbox/{id}").body == accepted.body
    expect team.sam.acknowledge(id).json_at("items") == accepted.json_at("items")

    receipts = team.manager.get("/transmittals/{id}/acknowledgments")
    expect receipts.json_at("items") == accepted.json_at("items")
    expect receipts.text_at("recipients.0.acknowledged_at") == accepted.text_at("acknowledged_at")
  })
}

test "the database refuses an acknowledgment by someone else, and any change to one" {
  with_team(team => {
    _ = send_sheet(team, "S-101", [team.rae.id()])
    expect not database_accepts("insert into acknowledgment values (9, 1, 1, {team.sam.id()})")
    expect database_accepts("insert into acknowledgment values (9, 1, 1, {team.rae.id()})")
    expect not database_accepts("update acknowledgment set acknowledged_at = now()")
    expect not database_accepts("delete from acknowledgment")
  })
}
