// Why the queries look as they do, and how to write another that stays fast.
//
// Every table has the rows of all projects, and Postgres chooses a plan by guessing how many are
// this one's. Its statistics may be missing, older than the project or taken among thousands of
// tiny ones, and it then expects a row or so. Reading a whole project looks as cheap as a lookup,
// so it may do that for every row of a join, and a request that took a second takes minutes.
//
// Three things work together to prevent that:
//
// 1. A query fixes the order of its own work, by the lateral joins below.
// 2. `plan_for_any_project` has Postgres prefer a lookup by a whole key. That also covers what we
//    can't word, which is the foreign keys and the triggers.
// 3. The step `expect_large_projects` in database.stet has it expect 10,000 rows of a project in
//    each table, however many projects there are, unless it has seen that none is so large. That's
//    a setting on each `project_id`, so a new table needs it too.
//
// An answer is the same without any of them. The tests that notice are test/any_statistics.py,
// any_neighbors.py and small_projects.py, which count the rows that Postgres reads.
import sql
import server/db { Tx }

// ## Lateral joins
// Start from the rows that you have, and join each large table as a subquery that runs for each:
//
//     join lateral (
//       select label from {access.revisions(office)} where revision.id = item.revision_id {by_key}
//     ) revision on true
//
// The word `lateral` isn't enough, since Postgres merges a plain subquery into the query around it,
// and then orders the joins as it likes. It can't merge one that has a `limit` or an `offset`, so
// end it with one of these two. One that has `group by`, `distinct` or a real `limit` needs
// neither, and nor does a subquery that gives one value, as in `'approved' = (select verdict …)`.

// For a subquery that finds one row by a whole unique key. It would drop any others.
pub const by_key: Sql = "limit 1"

// For one that may find several, such as a transmittal's items. It drops nothing. It also keeps a
// subquery that isn't lateral from being worked out again for each row that's joined to it.
pub const own_step: Sql = "offset 0"

// ## The planner's settings

// These last for the transaction, and every request under /projects/:project starts with them.
//
// - A generic plan doesn't look at the project's id, which the statistics may never have seen.
// - Nor can it see a page's limit, so with `jit` it would often spend a second compiling a quick
//   query.
// - If Postgres has seen only small projects, it still expects just a few rows. So each row that it
//   reads from an index is made costly, and it then looks one up by its whole key.
// - That cost would send it to scanning tables, which no request needs.
pub fn plan_for_any_project(edit tx: Tx) {
  _ = tx.one<Text>("""
    select set_config('plan_cache_mode', 'force_generic_plan', true)
      || set_config('jit', 'off', true)
      || set_config('cpu_index_tuple_cost', '10', true) || set_config('enable_seqscan', 'off', true)
    """)
}
