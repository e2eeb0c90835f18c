// Keeps a project's queries fast, whatever Postgres guesses of its size.
import server/db { Tx }

// If Postgres's statistics are older than a project, it expects that to have one row in each table,
// and reads all of them for every row of a join. A generic plan doesn't look at the project's id.
// It can't see a page's limit either, and so would often spend a second compiling a quick query.
//
// If it has seen only small projects, it still expects just a few rows. So each row that it reads
// from an index is made costly, and it then looks one up by its whole key, even for a trigger. That
// would send it to scanning tables, which no request needs.
pub fn plan_for_any_project(edit tx: Tx) {
  _ = tx.one<Text>("""
    select set_config('plan_cache_mode', 'force_generic_plan', true)
      || set_config('jit', 'off', true)
      || set_config('cpu_index_tuple_cost', '10', true) || set_config('enable_seqscan', 'off', true)
    """)
}
