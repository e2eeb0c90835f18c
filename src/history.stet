// Proofs about a sheet over time. Nothing calls this code.
//
// `approvals` has the sequence of each revision of the sheet that has been approved. It only ever
// gains items, since the database refuses to change or delete a check or a revision.
part of rules

// What `revisions.stored` has to read. That its SQL does is only tested.
spec fn is_read_from(revision: Standing, approvals: [Int]) -> Bool {
  (revision.verdict is some(:approved)) == approvals.has(revision.sequence)
    and match revision.current_sequence {
      none => approvals.is_empty()
      some(latest) => approvals.has(latest) and every approved in approvals { approved <= latest }
    }
}

// A revision is superseded exactly when a later one has been approved.
pub proof fn approvals_decide(revision: Standing, approvals: [Int]) {
  require is_read_from(revision, approvals)

  spec is_overtaken = any approved in approvals { approved > revision.sequence }
  claim (revision.status() is :superseded) == is_overtaken
  claim (revision.status() is :current) == (approvals.has(revision.sequence) and not is_overtaken)
}

// A sheet never has two current revisions. This needs only what's checked as a Standing is read,
// and that both were joined to the same row of the sheet.
pub proof fn one_is_current(a: Standing, b: Standing) {
  require a.current_sequence == b.current_sequence
  claim if a.status() is :current and b.status() is :current { a.sequence == b.sequence }
}

// An approval that's allowed makes its revision current, and supersedes each earlier one. It
// doesn't supersede a later one.
pub proof fn approval_takes_over(
  approved: Standing,
  earlier_authors: [Int],
  checker_id: Int,
  approvals: [Int],
  afterward: Standing,
) {
  require is_read_from(approved, approvals)
  require check_refusal(approved, earlier_authors, checker_id) is none
  require is_read_from(afterward, approvals + [approved.sequence])
  claim (afterward.status() is :current) == (afterward.sequence == approved.sequence)
  claim (afterward.status() is :superseded) == (afterward.sequence < approved.sequence)
}

// Whatever is approved later, and in whatever order, a superseded revision stays superseded. So it
// can never be checked or go out again.
pub proof fn stays_superseded(was: Standing, approvals: [Int], now: Standing, since: [Int]) {
  require is_read_from(was, approvals) and is_read_from(now, approvals + since)
  require now.sequence == was.sequence and was.status() is :superseded
  claim now.status() is :superseded
  claim every earlier_authors: List<Int> {
    every checker_id: Int { check_refusal(now, earlier_authors, checker_id) is not none }
  }

  claim not are_all_current([now.id], [now])
}
