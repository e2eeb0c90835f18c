// The register's decisions, on plain values. Handlers read the facts under the project's lock.
part history

import json { Json }
import sql { Row }

// ## A revision's status

pub type Verdict = approved | rejected
pub Verdict is Json
pub Verdict is Row

pub type Status = pending | current | rejected | superseded
pub Status is Json

// What the rules need to know of a revision. `current_sequence` is the sequence of its sheet's
// latest approved revision, if it has one. A row in which that contradicts the verdict isn't read.
pub data Standing is Row {
  id: Int,
  sheet_id: Int,
  author_id: Int,
  sequence: Int,
  verdict: Verdict?,
  current_sequence: Int?,
}
  where if verdict is some(:approved) {
    current_sequence is some(latest) and latest >= sequence
  } else {
    current_sequence != some(sequence)
  }

// A status is never stored, so an approval has no other rows to update.
pub fn Standing.status(self) -> Status {
  spec is_overtaken = @current_sequence is some(latest) and latest > @sequence
  claim (result is :superseded) == is_overtaken
  claim (result is :current) == (@verdict is some(:approved) and not is_overtaken)
  claim (result is :pending) == (@verdict is none and not is_overtaken)

  // It agrees with the current revision that its sheet shows.
  claim (result is :current) == (@current_sequence == some(@sequence))

  if @current_sequence is some(current) and current > @sequence { return :superseded }
  match @verdict {
    none => :pending
    some(:approved) => :current
    some(:rejected) => :rejected
  }
}

// ## Checking

pub type CheckRefusal = own_revision | already_checked | superseded

// A revision's writers are its author and its `earlier_authors`, who registered the same file on
// its sheet before. A checker's other roles aren't passed in, so none can make an exception.
pub fn check_refusal(revision: Standing, earlier_authors: [Int], checker_id: Int) -> CheckRefusal? {
  spec is_writer = checker_id == revision.author_id or earlier_authors.has(checker_id)
  claim (result is none) == (not is_writer and revision.status() is :pending)
  claim (result is some(:own_revision)) == is_writer

  if checker_id == revision.author_id or earlier_authors.has(checker_id) { return :own_revision }
  if revision.verdict is not none { return :already_checked }
  if revision.status() is :superseded { return :superseded }
  none
}

// ## Issuing

pub type IssueRefusal = unknown(Int) | not_current(Int)

pub spec fn are_all_current(ids: [Int], revisions: [Standing]) -> Bool {
  every id in ids {
    any revision in revisions { revision.id == id and revision.status() is :current }
  }
}

// `found` has those of the `wanted` revisions that are in the project. One that can't go out stops
// the whole transmittal, since a package with a sheet missing isn't what the drafter asked to send.
pub fn issue_refusal(wanted: [Int], found: [Standing]) -> IssueRefusal? {
  claim (result is none) == are_all_current(wanted, found)

  for id in wanted {
    if found.any(revision => revision.id == id and revision.status() is :current) { continue }
    return if found.any(revision => revision.id == id) { :not_current(id) } else { :unknown(id) }
  }

  none
}
