// A catch-up and a stop take their choices in the body. One that's put in the query string, as the
// list's filters are, mustn't be passed over, since they would then act on every line.
import json
import keys
import server/scenarios { Reply }
import ./helpers { test_keys, with_team }
import ./trial { lines, opening_lines, with_trial }

with scenarios
with Keys, keys.KeyChecks = test_keys()

fn expect_refused(reply: Reply) {
  expect reply.status() == 400 and reply.text_at("error").contains("choices go in the body")
}

test "a catch-up or a stop with a filter in its query is refused, and works with it in the body" {
  with_team(team => {
    (dee, rae) = (team.drafter, team.rae.id())
    sheets = ["S-101", "S-102"].map(number => dee.add_sheet(number).int_at("id"))
    a = sheets.map(sheet => team.release(sheet, "A"))
    expect dee.issue(a, [rae, team.sam.id()]).status() == 201
    b = sheets.map(sheet => team.release(sheet, "B"))

    for query in ["recipient_id={rae}", "recipient_ids={rae}", "x="] {
      expect_refused(dee.post("/distribution/catch-ups?{query}", `{"subject":"Revised"}`))
    }

    expect dee.get("/transmittals").int_at("items.size") == 1
    only_rae = json.object().put("recipient_id", rae).finish()
    expect_refused(dee.post("/distribution/stops?sheet_id={sheets[0]}", only_rae))
    expect lines(dee, "state=unsent").size == 4

    reply = dee.catch_up([rae])
    expect reply.int_at("transmittals.size") == 1
    issued = dee.get("/transmittals/{reply.int_at("transmittals.0.id")}")
    expect issued.int_at("items.size") == 2
    for i, id in b { expect issued.int_at("items.{i}.revision_id") == id }
    expect issued.int_at("recipients.size") == 1 and issued.int_at("recipients.0.id") == rae
  })
}

// A name may be empty, as in "?=3", or have no value, as in "?dry_run".
type Parameter = (Text, Text?) where not it.0.is_empty() or it.1 is not none

fn query_of(parameters: [Parameter]) -> Text {
  parameters
    .map(((name, value)) => match value {
      some(text) => "{name.percent_encode()}={text.percent_encode()}"
      none => name.percent_encode()
    })
    .join("&")
}

// This leaves room for the rest of the 32 KiB that a request's address and headers may have.
type Parameters = List<Parameter> where 1 <= it.size <= 4 and query_of(it).size <= 32_000

// The query is refused before the body is judged, since a choice may be missing from it.
test "no query, whatever it says, lets a catch-up or a stop save anything" (
  parameters: Parameters,
  has_whole_body: Bool,
) {
  query = query_of(parameters)
  with_trial(team => {
    dee = team.drafter
    for (route, body) in [
      ("catch-ups", json.object().put("subject", "Revised").finish()),
      ("stops", json.object().put("recipient_id", team.tom.id()).finish()),
    ] {
      sent: Str = if has_whole_body { body } else { `{}` }
      expect_refused(dee.post("/distribution/{route}?{query}", sent))
    }

    expect lines(dee) == opening_lines
    expect dee.get("/transmittals").int_at("items.size") == 2
  })
}

test "a query that's too long for any route is refused as that, and saves nothing" {
  with_trial(team => {
    dee = team.drafter
    for (size, status) in [(32_650, 431), (40_000, 414)] {
      query = "x".repeat(size)
      expect dee.post("/distribution/catch-ups?{query}", `{"subject":"Plans"}`).status() == status
      expect dee.post("/distribution/stops?{query}", `{"recipient_id":4}`).status() == status
    }

    expect lines(dee) == opening_lines
  })
}

test "a bare question mark has no parameter, and other writes still pass over theirs" {
  with_trial(team => {
    dee = team.drafter
    expect dee.post("/distribution/stops?", `{"recipient_id":4}`).int_at("stopped") == 2
    expect trial.issued(team, dee.post("/distribution/catch-ups?", `{"subject":"Revised"}`)).size
      == 2
    expect dee.post("/sheets?x=1", `{"number":"S-4","title":"Rail"}`).status() == 201
  })
}
