import json
import keys
import server/scenarios
import ./helpers { Team, admin, test_keys, with_team }

with scenarios
with Keys, keys.KeyChecks = test_keys()

fn add_account(name: Str) -> scenarios.Reply {
  admin().post("/admin/accounts", json.object().put("name", name).finish())
}

fn is_refused_for(field: Str, reply: scenarios.Reply) -> Bool {
  reply.status() == 400 and reply.text_at("field") == field
}

test "a name that nobody can see is refused as one of spaces is" {
  with_team(team => {
    spaces = add_account("  ")
    expect is_refused_for("name", spaces) and spaces.contains("must be 1 to 200 characters")
    for name in ["\u{200B}", "\u{200B} \u{FEFF}"] {
      refused = add_account(name)
      expect refused.status() == 400 and refused.body == spaces.body
    }

    sheet = json.object().put("number", "S-101").put("title", "\u{2060}").finish()
    expect is_refused_for("title", team.drafter.post("/sheets", sheet))

    joined = add_account("a\u{200C}b")
    expect joined.status() == 201 and joined.text_at("name") == "a\u{200C}b"
  })
}

test "a NUL is refused with its field's name, and nothing is saved" {
  with_team(team => {
    sheet = team.drafter.add_sheet("S-101").int_at("id")
    (a, b) = (team.release(sheet, "A"), team.drafter.register(sheet, "B").int_at("id"))

    transmittal = json.object()
      .put("subject", "Deck")
      .put("note", "a\u{0}b")
      .put("revision_ids", [a])
      .put("recipient_ids", [team.rae.id()])
    expect is_refused_for("note", team.drafter.post("/transmittals", transmittal.finish()))
    expect team.manager.get("/transmittals").int_at("items.size") == 0

    verdict = `{"verdict":"approved","comment":"a\u0000b"}`
    expect is_refused_for("comment", team.checker.post("/revisions/{b}/check", verdict))
    expect team.manager.get("/revisions/{b}").text_at("status") == "pending"

    titled = `{"number":"S-102","title":"a\u0000b"}`
    refused = team.drafter.post("/sheets", titled)
    expect is_refused_for("title", refused) and refused.contains("NUL")
  })
}

// ## One past each limit

test "a field that's past its limit is refused by name, and nothing is saved" {
  with_team(team => {
    Team { drafter: dee, checker: cho, rae, .. } = team
    sheet = dee.add_sheet("S-101").int_at("id")
    expect dee.issue([team.release(sheet, "A")], [rae.id()]).status() == 201
    (b, c) = (team.release(sheet, "B"), dee.register(sheet, "C").int_at("id"))
    revisions = "/sheets/{sheet}/revisions"
    before = [revisions, "/transmittals"].map(path => dee.get(path).body)

    (too_long, digest) = ("a".repeat(2001), "a".repeat(64))
    for (field, label, description, file_location, file_sha256) in [
      ("label", "D".repeat(17), "Deck", "deck.pdf", digest),
      ("description", "D", too_long, "deck.pdf", digest),
      ("file_location", "D", "Deck", too_long, digest),
      ("file_sha256", "D", "Deck", "deck.pdf", "A".repeat(64)),
    ] {
      body = json.object()
        .put("label", label)
        .put("description", description)
        .put("file_location", file_location)
        .put("file_sha256", file_sha256)
      expect is_refused_for(field, dee.post(revisions, body.finish()))
    }

    approval = json.object().put("verdict", "approved").put("comment", too_long).finish()
    expect is_refused_for("comment", cho.post("/revisions/{c}/check", approval))

    for note in [json.quote(too_long), "null"] {
      cover = `"subject":"Plans","note":` + note
      lists = "\"revision_ids\":[{b}],\"recipient_ids\":[{rae.id()}]"
      expect is_refused_for("note", dee.post("/transmittals", "\{{cover},{lists}}"))
      expect is_refused_for("note", dee.post("/distribution/catch-ups", "\{{cover}}"))
    }

    expect [revisions, "/transmittals"].map(path => dee.get(path).body) == before
  })
}

test "a body may have 65,536 bytes, and no more" {
  with_team(team => {
    sheet = `{"number":"S-101","title":"Deck plan"}`
    expect team.drafter.post("/sheets", sheet.pad_end(65_537)).status() == 413
    expect team.drafter.post("/sheets", sheet.pad_end(65_536)).status() == 201
  })
}

// ## Any text, in each field

// Every field that takes text of the caller's own choosing.
table Field        | key: Str        | must_show: Bool {
  account_name     | "name"          | true
  project_name     | "name"          | true
  title            | "title"         | true
  corrected_title  | "title"         | true
  file_location    | "file_location" | true
  subject          | "subject"       | true
  description      | "description"   | false
  comment          | "comment"       | false
  note             | "note"          | false
  catch_up_subject | "subject"       | true
  catch_up_note    | "note"          | false
}

// Sends a request that's in order, unless `text` is wrong for the field. `code` is a sheet number
// that hasn't been used.
fn send(team: Team, code: Str, field: Field, text: Str) -> scenarios.Reply {
  drafter = team.drafter
  var body = json.object().put(field.key, text)
  match field {
    :account_name => admin().post("/admin/accounts", body.finish())
    :project_name => admin().post("/admin/projects", body.finish())
    :title => drafter.post("/sheets", body.put("number", code).finish())
    :corrected_title =>
      drafter.patch("/sheets/{drafter.add_sheet(code).int_at("id")}", body.finish())
    :file_location | :description => {
      if field is :description { body = body.put("file_location", "deck.pdf") }
      body = body.put("label", "A").put("file_sha256", "f".repeat(64))
      drafter.post("/sheets/{drafter.add_sheet(code).int_at("id")}/revisions", body.finish())
    }
    :comment => {
      revision = drafter.register(drafter.add_sheet(code).int_at("id"), "A").int_at("id")
      team.checker.post("/revisions/{revision}/check", body.put("verdict", "approved").finish())
    }
    :subject | :note => {
      if field is :note { body = body.put("subject", "Deck") }
      revision = team.release(drafter.add_sheet(code).int_at("id"), "A")
      body = body.put("revision_ids", [revision]).put("recipient_ids", [team.rae.id()])
      drafter.post("/transmittals", body.finish())
    }
    :catch_up_subject | :catch_up_note => {
      if field is :catch_up_note { body = body.put("subject", "Deck") }
      sheet = drafter.add_sheet(code).int_at("id")
      expect drafter.issue([team.release(sheet, "A")], [team.rae.id()]).status() == 201
      _ = team.release(sheet, "B")
      drafter.post("/distribution/catch-ups", body.finish())
    }
  }
}

// Unicode's white space, and then the five that have no width.
const blanks: Str = "\t\n\u{B}\u{C}\r \u{85}\u{A0}\u{1680}\u{2000}\u{2001}\u{2002}\u{2003}\u{2004}\u{2005}\u{2006}\u{2007}\u{2008}\u{2009}\u{200A}\u{2028}\u{2029}\u{202F}\u{205F}\u{3000}\u{200B}\u{200C}\u{200D}\u{2060}\u{FEFF}"

fn expect_right_answers(team: Team, case: Int, text: Str) {
  is_blank = text.char_list().all(c => blanks.char_list().has(c))
  for field in Field.all {
    reply = send(team, "S-{case}-{Int(field)}", field, text)
    if text.has(0) or (field.must_show and is_blank) {
      expect is_refused_for(field.key, reply)
    } else if field is :catch_up_subject | :catch_up_note {
      expect reply.status() == 200 and reply.text_at("transmittals.0.{field.key}") == text
    } else if field is :corrected_title {
      expect reply.status() == 200 and reply.text_at(field.key) == text
    } else {
      expect reply.status() == 201 and reply.text_at(field.key) == text
    }
  }
}

type Blank = Int where 0 <= it < 30
type Blanks = List<Blank> where it.size <= 8

test "text is kept as sent, unless it has a NUL, or has to show and is all blank" (
  before: Blanks,
  middle: Char,
  after: Blanks,
) {
  set_time_limit(2m)
  with_team(team => {
    (start, end) = (spelled(before), spelled(after))
    expect_right_answers(team, 0, start + end)
    expect_right_answers(team, 1, "{start}{middle}{end}")
    expect_right_answers(team, 2, "{start}{middle}\u{0}{end}")
    expect_right_answers(team, 3, "{start}\u{0}{end}")
  })
}

fn spelled(picks: Blanks) -> Text { picks.map(at => "{blanks.char_list()[at]}").join("") }

test "each blank is refused, and the characters beside the zero-width ones aren't" {
  with_team(team => {
    for case, text in ["", blanks, "\u{200E}", "\u{2061}", "\u{FEFE}", "\u{FF00}"] {
      expect_right_answers(team, case, text)
    }
  })
}

test "a NUL in a code, a digest or a verdict is refused with its field's name too" {
  with_team(team => {
    sheet = team.drafter.add_sheet("S-101").int_at("id")
    expect is_refused_for("number", team.drafter.add_sheet("S\u{0}"))

    for (field, label, last_digit) in [("label", "A\u{0}", "f"), ("file_sha256", "A", "\u{0}")] {
      body = json.object()
        .put("label", label)
        .put("file_location", "deck.pdf")
        .put("file_sha256", "f".repeat(63) + last_digit)
      expect is_refused_for(field, team.drafter.post("/sheets/{sheet}/revisions", body.finish()))
    }

    revision = team.drafter.register(sheet, "A").int_at("id")
    expect is_refused_for("verdict", team.checker.decide(revision, "approved\u{0}"))
  })
}
