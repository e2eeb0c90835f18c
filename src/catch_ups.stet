// Drafters send everyone the current revisions that they lack, in one change.
import json { Json }
import server/db { Tx }
import server/http
import server/row_ids { Id }
import server/verbs { Verbs }
import ./access { Drafter, Identity, Office, Transmittals }
import ./fields { Name, NoQuery, RecipientIds, Remark, SheetIds }
import ./line_states
import ./packing { Need }
import ./recipients
import ./sheets
import ./transmittals { Cover, NewTransmittal }

pub fn add_routes(edit router: http.Router<Identity>) {
  // A catch-up of some 200,000 different items can take longer than the usual 30 seconds.
  router.with(http.Options { time_limit: 10m }, group => {
    // The library keeps no reply over 1 MiB for a retry, and a long note on many covers passes
    // that. So it keeps just their ids, and the covers, which never change, are read again.
    group.change_then("POST /projects/:project/distribution/catch-ups", catch_up, show_issued)
  })
}

// A null list is refused, since it would otherwise choose every line.
data NewCatchUp {
  subject: Name,
  note: Remark = "",
  recipient_ids: RecipientIds?,
  sheet_ids: SheetIds?,
}

NewCatchUp is Json { null_is_none = false }

// The drafter holds the project's lock, so no line changes between these reads and the commit.
fn catch_up(
  drafter: Drafter,
  edit tx: Tx,
  _query: NoQuery,
  new: NewCatchUp,
) -> http.Noted<db.NoNote, List<Id<Transmittals>>> {
  office = drafter.office
  if new.recipient_ids is some(ids) { recipients.check_each(office, edit tx, ids) }
  if new.sheet_ids is some(ids) { sheets.check_sheets(office, edit tx, ids) }

  needs = find_needs(office, edit tx, new)
  var needed = Set<Int>()
  for need in needs { needed.extend(need.sheet_ids) }
  current = sheets.find_current(office, edit tx, needed.keys())

  var issued = List<Id<Transmittals>>()
  for package in packing.pack(needs, fields.max_recipients, fields.max_sheets) {
    revision_ids = package.sheet_ids.map(id => current.of_sent_sheet(id).current_revision_id)
    transmittal = NewTransmittal {
      subject: new.subject,
      note: new.note,
      revision_ids,
      recipient_ids: package.recipient_ids,
    }

    issued.push(transmittals.issue(drafter, edit tx, transmittal).value.id)
  }

  http.Noted { note: (), reply: issued }
}

fn find_needs(office: Office, edit tx: Tx, new: NewCatchUp) -> List<Need> {
  people: List<Int> = new.recipient_ids else recipients.find_all(office, edit tx)
  var chosen = line_states.for_people(office, people).where("state = 'unsent'")
  if new.sheet_ids is some(ids) { chosen = chosen.where("sheet_id = any({ids})") }
  tx.all<Need>("""
    select recipient_id, array_agg(sheet_id order by sheet_id) as sheet_ids
    from {chosen} sent group by recipient_id order by recipient_id
    """)
}

data Issued is Json { transmittals: List<Cover> }

fn show_issued(drafter: Drafter, edit tx: Tx, ids: List<Id<Transmittals>>) -> Issued? {
  covers = tx.all<Cover>("""
    select id, number, subject, note, issued_by, issued_at
    from {access.transmittals(drafter.office)} where id = any({ids}) order by number
    """)
  Issued { transmittals: covers }
}
