// A register of drawing revisions and transmittals, on Postgres. Any number of copies can share the
// database. NOTES.md lists the rules that must always hold.

import cores
import keys
import settings
import system
import server/config
import server/db { Db }
import server/http
import server/tables
import ./access { Identity }
import ./accounts
import ./acknowledgments
import ./catch_ups
import ./checks
import ./database
import ./distribution
import ./fields
import ./projects
import ./queues
import ./report
import ./revisions
import ./sheets
import ./stops
import ./transmittals

// These rules cover every route, including any that's added later. A check or a transmittal is only
// saved by the function whose `proved require` lines state its rule.
claim never uses access.new_checks except [checks.save_check]
claim never uses access.new_items except [transmittals.save_transmittal]

// The facts that it's given are the ones that its own transaction has just read.
claim before checks.save_check(_, _, revision, _, _) inside db.change {
  last revisions.find_standing returned some(stored) and stored == revision
}

claim before checks.save_check(_, _, revision, earlier_authors, _) inside db.change {
  last revisions.find_earlier_authors(_, _, revision) returned stored and stored == earlier_authors
}

claim before transmittals.save_transmittal(_, _, _, found) inside db.change {
  last revisions.find_standings returned stored and stored == found
}

// That transaction has first taken a seat, which locks the project. So has one that adds a revision
// or an acknowledgment, whose order matters.
claim before revisions.find_standing(_, _, _) inside db.change { access.take_seat returned _ }

claim before revisions.find_earlier_authors(_, _, _) inside db.change {
  access.take_seat returned _
}

claim before revisions.find_standings(_, _, _) inside db.change { access.take_seat returned _ }
claim before access.new_revisions(_) inside db.change { access.take_seat returned _ }
claim before access.new_acknowledgments(_) inside db.change { access.take_seat returned _ }

// A catch-up finds what's unsent under that lock, and a stop takes its turn too.
claim before catch_ups.find_needs(_, _, _) inside db.change { access.take_seat returned _ }
claim before access.new_stops(_) inside db.change { access.take_seat returned _ }

// A sheet is added or corrected under it, so a number that was found free still is.
claim before access.editable_sheets(_) inside db.change { access.take_seat returned _ }

// Writes rest on who holds which role, so the administrator locks the project to change that.
claim before access.editable_members(_) inside db.change { access.lock_project returned _ }

// Nothing turns a seat's lock off.
claim before tables.Admits.admit_in(_, _, _, lock) { lock is none }

fn add_routes(edit router: http.Router<Identity>) {
  accounts.add_routes(edit router)
  projects.add_routes(edit router)
  sheets.add_routes(edit router)
  revisions.add_routes(edit router)
  checks.add_routes(edit router)
  transmittals.add_routes(edit router)
  acknowledgments.add_routes(edit router)
  report.add_routes(edit router)
  distribution.add_routes(edit router)
  stops.add_routes(edit router)
  catch_ups.add_routes(edit router)
  router.health("/healthz", () => true)
}

// HOSTS lists the names that the server answers to, and DATABASE_URL names the database.
fn main() {
  system.private_file_modes()  // so that this machine's other users can't read what it saves
  host = settings.host("HOST") else "127.0.0.1"
  port = settings.port("PORT") else 8080
  admin_token = Keys.get("ADMIN_TOKEN") else fail config.invalid("ADMIN_TOKEN", "it isn't set")
  if not keys.has_min_size(admin_token, 16) {
    fail config.invalid("ADMIN_TOKEN", "it's under 16 bytes, so it could be guessed")
  }

  // A queued write counts as running, and one project's people could fill the usual 512 places.
  http_config = http.Config {
    max_body: fields.max_body,
    staff_role: access.admin_rank,
    max_running: 4096,
  }

  // Check the settings first, since a migration can't be undone.
  http_config.validate(host)

  // At this level, admitting a member to a change locks their project, so its changes take turns
  // across all copies of the server. Serializable wouldn't do: it lets a transmittal of the old
  // revision be saved after the approval of the new one has been answered.
  var opened = db.open_from_settings(db.all_read_committed())
  opened.migrate<database.Migrations>()

  // Up to four cores serve requests. They share what's created above, and the database's
  // connections.
  cores.each(config.core_count(port), _ => {
    with Db = opened {
      http.serve(
        host,
        port,
        http_config,
        request => access.sign_in(request, admin_token),
        http.json_errors,
        add_routes,
        order: queues.QueueWrites {},
      )
    }
  })
}
