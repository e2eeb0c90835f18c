import keys
import tasks
import server/scenarios
import ./access { Roles }
import ./helpers { add_team, set_roles, test_keys, time_at }
import ./trial { lines, opening_lines, s1, s1_b, s2, s3, with_trial }

with scenarios
with Keys, keys.KeyChecks = test_keys()

test "a catch-up sends every unsent line, and people with the same needs share a transmittal" {
  with_trial(team => {
    dee = team.drafter
    reply = dee.with_key("k").catch_up()
    expect trial.issued(team, reply) == ["3: S-1 B to Rae, Tom", "4: S-1 B, S-3 B to Sam"]
    expect lines(dee) == opening_lines.map(line => line.replace("unsent", "unacknowledged"))
    report = team.manager.get("/superseded-acknowledgments")
    expect report.int_at("items.size") == 1 and report.json_at("items.0.replacement_sent") == "true"

    retry = dee.with_key("k").catch_up()
    expect retry.status() == 200 and retry.body == reply.body
    expect dee.with_key("k").catch_up(sheets: [s1, s2, s3]).text_at("code") == "key_reused"
    expect trial.issued(team, dee.catch_up()).is_empty()
    expect dee.issue([s1_b], [team.uma.id()]).int_at("number") == 5
  })
}

test "a retry of a catch-up that had nothing to send still sends nothing" {
  with_trial(team => {
    dee = team.drafter.with_key("k")
    expect trial.issued(team, dee.catch_up(sheets: [s2])).is_empty()
    _ = team.release(s2, "B")
    expect trial.issued(team, dee.catch_up(sheets: [s2])).is_empty()
  })
}

test "each of a catch-up's transmittals has its drafter, subject and note" {
  with_trial(team => {
    dee = team.drafter
    reply = dee.post("/distribution/catch-ups", `{"subject":"Revised","note":"See clouds"}`)
    for i in 0..2 {
      cover = "transmittals.{i}"
      expect reply.json_at(cover) == dee.get("/transmittals").json_at("items.{1 - i}")
      expect reply.text_at("{cover}.subject") == "Revised"
      expect reply.text_at("{cover}.note") == "See clouds"
      expect reply.int_at("{cover}.issued_by") == dee.id()
    }
  })
}

test "a catch-up keeps within its lists, and sends nothing that's pending or rejected" {
  with_trial(team => {
    (dee, tom, uma) = (team.drafter, team.tom, team.uma)
    expect dee.register(s1, "C").status() == 201
    rejected = dee.register(s3, "C").int_at("id")
    expect team.checker.decide(rejected, "rejected").status() == 201

    chosen = dee.catch_up([tom.id(), team.sam.id(), uma.id()], [s1])
    expect trial.issued(team, chosen) == ["3: S-1 B to Sam, Tom"]
    expect trial.issued(team, dee.catch_up()) == ["4: S-1 B to Rae", "5: S-3 B to Sam"]
  })
}

test "a catch-up passes over a stopped line, until the sheet is sent by hand" {
  with_trial(team => {
    (dee, rae) = (team.drafter, team.rae)
    for stopped in [1, 0] {
      expect dee.stop(rae.id(), [s1, s3]).int_at("stopped") == stopped
    }

    report = team.manager.get("/superseded-acknowledgments")
    expect report.text_at("items.0.recipient_name") == "Rae"
    expect report.text_at("items.0.sheet_number") == "S-1"
    expect trial.issued(team, dee.catch_up([rae.id()], [s1, s2, s3])).is_empty()
    expect trial.issued(team, dee.catch_up()) == ["3: S-1 B, S-3 B to Sam", "4: S-1 B to Tom"]

    by_hand = dee.issue([s1_b], [rae.id()]).int_at("id")
    expect lines(dee)[0] == "Rae S-1 unacknowledged"
    _ = team.release(s1, "C")
    expect lines(dee)[0] == "Rae S-1 unsent"
    expect dee.stop(rae.id()).int_at("stopped") == 2
    expect rae.acknowledge(by_hand).status() == 200
    expect lines(dee)[..2] == ["Rae S-1 stopped", "Rae S-2 stopped"]
  })
}

test "a catch-up that's refused saves nothing, and a plain one leaves out someone who has left" {
  with_trial(team => {
    (dee, rae, tom) = (team.drafter, team.rae.id(), team.tom)
    set_roles(tom.project, tom.person, Roles {})
    mixed = [s1, add_team("tunnel").drafter.add_sheet("S-1").int_at("id")]

    for (reply, code) in [
      (dee.catch_up([rae, tom.id()]), "not_a_recipient"),
      (dee.catch_up([rae, tom.id()], mixed), "not_a_recipient"),
      (dee.catch_up(sheets: mixed), "unknown_sheet"),
    ] {
      expect reply.status() == 422 and reply.text_at("code") == code
    }

    for (field, most) in [("recipient_ids", 200), ("sheet_ids", 1000)] {
      for ids in ["[]", "[3,3]", "null", json.encode(List.filled_by(most + 1, i => i))] {
        bad = dee.post("/distribution/catch-ups", "\{\"subject\":\"Plans\",\"{field}\":{ids}}")
        expect bad.status() == 400 and bad.text_at("field") == field
      }
    }

    expect team.checker.catch_up().status() == 403
    expect trial.issued(team, dee.catch_up()) == ["3: S-1 B to Rae", "4: S-1 B, S-3 B to Sam"]
    expect dee.stop(tom.id(), [s2]).int_at("stopped") == 1
    set_roles(tom.project, tom.person, Roles { recipient: true })
    expect lines(dee)[5..] == ["Tom S-1 unsent", "Tom S-2 stopped"]
  })
}

test "a line is acknowledged by any package with the current revision, in whatever order" {
  with_trial(team => {
    (dee, tom) = (team.drafter, team.tom)
    expect dee.catch_up().status() == 200
    for id in [3, 1] { expect tom.acknowledge(id).status() == 200 }
    expect lines(dee)[5..] == ["Tom S-1 acknowledged", "Tom S-2 acknowledged"]
    report = team.manager.get("/superseded-acknowledgments")
    expect report.int_at("items.1.recipient_id") == tom.id()
    expect report.text_at("items.1.label") == "A"

    again = dee.issue([s1_b], [tom.id()])
    expect again.int_at("number") == 5 and lines(dee)[5] == "Tom S-1 acknowledged"
    expect dee.get("/distribution").int_at("items.5.transmittal_id") == again.int_at("id")
  })
}

// ## Faults and races

test "a catch-up goes out whole or not at all, and once if it's retried, whatever fails" {
  set_time_limit(5m)
  with_trial(team => {
    dee = team.drafter
    _ = simulate(() => dee.with_key("k").catch_up())
    expect (dee.get("/transmittals").int_at("items.size"), lines(dee, "state=unsent").size) is (
      2,
      4,
    ) | (4, 0)

    retry = dee.with_key("k").catch_up()
    expect trial.issued(team, retry) == ["3: S-1 B to Rae, Tom", "4: S-1 B, S-3 B to Sam"]
    expect dee.get("/transmittals").int_at("items.size") == 4
  })
}

fn times_sent(issued: [Text], revision: Str, name: Str) -> Int {
  issued.count(one => one.contains(revision) and one.contains(name))
}

test "catch-ups that race each other and an approval send each revision once, while it's current" {
  set_time_limit(5m)
  with_trial(team => {
    dee = team.drafter
    c = dee.register(s1, "C").int_at("id")
    (approval, racers) = simulate(
      only: [],
      () => tasks.all(
        () => team.checker.decide(c, "approved"),
        () => tasks.map_index(2, _ => dee.catch_up()),
      ),
    )

    approved_at = time_at(approval, "checked_at")
    var issued = List<Text>()
    for reply in racers + [dee.catch_up()] {
      for i, one in trial.issued(team, reply) {
        at = time_at(reply, "transmittals.{i}.issued_at")
        if one.contains("S-1 B") { expect at <= approved_at }
        issued.push(one)
      }
    }

    for name in ["Rae", "Sam", "Tom"] {
      expect times_sent(issued, "S-1 C", name) == 1 and times_sent(issued, "S-1 B", name) <= 1
    }

    expect times_sent(issued, "S-3 B", "Sam") == 1
    expect lines(dee, "state=unsent").is_empty()
  })
}

test "a catch-up doesn't undo a stop that it races, or repeat a transmittal that came first" {
  set_time_limit(5m)
  with_trial(team => {
    dee = team.drafter
    (reply, (stop, by_hand)) = simulate(
      only: [],
      () => tasks.all(
        () => dee.catch_up(),
        () => tasks.all(() => dee.stop(team.rae.id()), () => dee.issue([s1_b], [team.tom.id()])),
      ),
    )

    expect stop.int_at("stopped") == 2 and lines(dee)[0] == "Rae S-1 stopped"
    came_first = by_hand.int_at("number") == 3
    expect times_sent(trial.issued(team, reply), "S-1 B", "Tom") == if came_first { 0 } else { 1 }
    expect lines(dee, "state=unsent").is_empty()
  })
}
