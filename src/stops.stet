// Drafters stop someone's lines, so that catch-ups pass them over.
import json { Json }
import server/db { Tx }
import server/http
import server/verbs { Verbs }
import ./access { Drafter, Identity }
import ./fields { NoQuery, SheetIds }
import ./line_states
import ./sheets

pub fn add_routes(edit router: http.Router<Identity>) {
  router.change("POST /projects/:project/distribution/stops", stop)
}

// A null is refused, since it would otherwise stop every sheet.
data NewStop { recipient_id: Int, sheet_ids: SheetIds? }
NewStop is Json { null_is_none = false }

data Stopped is Json { stopped: Int }

fn stop(drafter: Drafter, edit tx: Tx, _query: NoQuery, new: NewStop) -> Stopped {
  var chosen =
    line_states.for_people(drafter.office, [new.recipient_id]).where("state <> 'stopped'")
  if new.sheet_ids is some(ids) {
    sheets.check_sheets(drafter.office, edit tx, ids)
    chosen = chosen.where("sheet_id = any({ids})")
  }

  stopped = tx.execute_and_count("""
    insert into {access.new_stops(drafter)} (recipient_id, sheet_id, transmittal_id)
    select sent.recipient_id, sent.sheet_id, sent.transmittal_id from {chosen} sent
    """)
  Stopped { stopped }
}
