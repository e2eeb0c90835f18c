import keys
import tasks
import server/scenarios
import ./access { Roles }
import ./helpers { Team, add_team, set_roles, test_keys }
import ./trial { lines, opening_lines, s1, s1_b, s2, s3, with_trial }

with scenarios
with Keys, keys.KeyChecks = test_keys()

test "a stop counts the lines that it newly stops, and changes nothing else" {
  with_trial(team => {
    (dee, rae) = (team.drafter, team.rae.id())
    before = other_replies(team)

    for stopped in [1, 0] {
      reply = dee.stop(rae, [s1, s3])
      expect reply.status() == 200 and reply.body == "\{\"stopped\":{stopped}}"
    }

    for id in [team.uma.id(), dee.id(), 999] { expect dee.stop(id).int_at("stopped") == 0 }
    expect lines(dee)[0] == "Rae S-1 stopped" and lines(dee)[1..] == opening_lines[1..]
    expect dee.stop(rae).int_at("stopped") == 1
    expect lines(dee, "state=stopped") == ["Rae S-1 stopped", "Rae S-2 stopped"]
    expect other_replies(team) == before
  })
}

fn other_replies(team: Team) -> List<Text> {
  office_paths = [
    "/transmittals",
    "/transmittals/1",
    "/transmittals/1/acknowledgments",
    "/superseded-acknowledgments",
  ]
  office_paths.map(path => team.manager.get(path).body)
    + ["/inbox", "/inbox/1"].map(path => team.rae.get(path).body)
}

test "a stop ends only when that person is sent that sheet, and can be made again" {
  with_trial(team => {
    (dee, tom) = (team.drafter, team.tom)
    expect dee.stop(tom.id()).int_at("stopped") == 2

    expect tom.acknowledge(1).status() == 200
    expect dee.issue([s1_b], [team.sam.id()]).status() == 201
    expect dee.issue([team.release(s3, "C")], [tom.id()]).status() == 201
    _ = team.release(s2, "B")
    expect lines(dee)[5..] == ["Tom S-1 stopped", "Tom S-2 stopped", "Tom S-3 unacknowledged"]

    // The second time, he has that revision already.
    for _ in 0..2 {
      expect dee.issue([s1_b], [tom.id()]).status() == 201
      expect lines(dee)[5..7] == ["Tom S-1 unacknowledged", "Tom S-2 stopped"]
      expect dee.stop(tom.id(), [s1, s2]).int_at("stopped") == 1
    }
  })
}

test "someone can be stopped while they aren't a recipient" {
  with_trial(team => {
    tom = team.tom
    set_roles(tom.project, tom.person, Roles {})
    expect team.drafter.stop(tom.id(), [s2]).int_at("stopped") == 1
    expect lines(team.drafter) == opening_lines[..5]
    set_roles(tom.project, tom.person, Roles { recipient: true })
    expect lines(team.drafter)[5..] == ["Tom S-1 unsent", "Tom S-2 stopped"]
  })
}

test "a stop that's refused saves nothing" {
  with_trial(team => {
    (dee, rae) = (team.drafter, team.rae.id())
    foreign = add_team("tunnel").drafter.add_sheet("S-1").int_at("id")
    unknown = dee.stop(each(rae, 999), [s1, foreign])
    expect unknown.status() == 422 and unknown.text_at("code") == "unknown_sheet"

    for ids in ["[]", "[1,1]", "null", json.encode(List.filled_by(1001, i => i))] {
      bad = dee.post("/distribution/stops", "\{\"recipient_id\":{rae},\"sheet_ids\":{ids}}")
      expect bad.status() == 400 and bad.text_at("field") == "sheet_ids"
    }

    expect team.checker.stop(rae).status() == 403
    expect lines(dee) == opening_lines
  })
}

test "a stop that's retried gets its first reply, and doesn't stop a line again" {
  with_trial(team => {
    (dee, rae) = (team.drafter, team.rae.id())
    expect dee.with_key("k").stop(rae).int_at("stopped") == 2
    expect dee.issue([s1_b], [rae]).status() == 201
    expect dee.with_key("k").stop(rae).int_at("stopped") == 2
    expect lines(dee)[..2] == ["Rae S-1 unacknowledged", "Rae S-2 stopped"]
  })
}

test "stops that race count each line once" {
  with_trial(team => {
    (dee, sam) = (team.drafter, team.sam.id())
    replies = simulate(only: [], () => tasks.map_index(2, _ => dee.stop(sam)))
    expect replies.map(reply => reply.int_at("stopped")).sorted() == [0, 3]
  })
}
