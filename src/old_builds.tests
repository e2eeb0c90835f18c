// The databases that earlier builds left, for tests of an upgrade.
import sql
import server/db { Schema }
import ./database
import ./helpers { Team, with_saved_team }

// Each is the last build from before that was added.
pub type OldBuild =
  | before_earlier_writers
  | before_distribution
  | before_corrections
  | before_import_fixes

// Starts today's server on that build's database, which has the team and these rows. They name the
// team by their ids: Dee is 2, Cho 3, Rae to Uma 4 to 7, and Eli 8.
pub fn with_upgrade(build: OldBuild, rows: [Sql], scene: fn(Team)) {
  first_missing = match build {
    // That rule's step has no SQL to search. It's the one before the distribution's.
    :before_earlier_writers => find_step("create table stop") - 1
    :before_distribution => find_step("create table stop")
    :before_corrections => find_step("alter table item add column sheet_number")
    :before_import_fixes => find_step("alter function copy_sheet_names() set search_path")
  }

  with_saved_team(database.Migrations.steps[..first_missing], rows, scene)
}

// A step's name can't be read, so this goes by its SQL.
fn find_step(words: Str) -> Int {
  database.Migrations.steps.find_where(step => step.statement().with_placeholders().contains(words))
    else panic("a migration that has run is never edited")
}
