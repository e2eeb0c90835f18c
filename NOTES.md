# Notes

## Open questions about the spec
None. The owner has settled those in REVIEWS.md as built, and README.md gives the limits that follow.

## Rules that must always hold
1. Only a sheet's current approved revision goes out, even if an approval and a transmittal arrive
   at the same moment.
2. Approving a revision supersedes that sheet's earlier ones, and they never become current again.
3. Nobody checks a revision that they wrote, whatever roles they hold. Someone wrote it if they
   registered it, or an earlier revision of the same sheet with the same SHA-256, whatever that
   one's status. Any other checker can check it.
4. An issued transmittal never changes, so an acknowledgment always shows the exact set that was
   accepted. It keeps the sheet numbers and titles that it was issued with, and their order, however
   those sheets are corrected later. An item goes out under its sheet's own number and title,
   whichever program issues it.
5. Recipients see and acknowledge only their own packages, and nobody sees a project that they
   aren't in.
6. The manager's report has everyone who last acknowledged a revision that's now superseded, and
   nobody else, and says truly whether they were sent its replacement.
7. Once the administrator has been told that a token or a role has ended, nothing more is saved on
   the strength of it, even by a request that was already under way.
8. A catch-up sends exactly the lines that its drafter chose and that are `unsent` as it's issued,
   even if an approval, a stop, a transmittal or another catch-up arrives at the same moment, and in
   whatever order the revisions were stored.
9. All of a catch-up's transmittals are issued, or none. Each is an ordinary one, under rules 1 and 4.
10. A stop changes no transmittal, acknowledgment, inbox or line of the manager's report. It ends
    when that person is sent that sheet by hand, and in no other way.
11. No two sheets of a project have the same number at once, even if corrections and new sheets
    arrive at the same moment.
12. A correction isn't a revision. It changes no revision's status, and no line's `state` in the
    distribution. The sheet keeps its id, revisions, checks and stops.

## Other rules
- A sheet's revisions are ordered by their `sequence`, and not by their labels or ids. The server
  gives that as they're registered, and another program gives its own.
- An approval supersedes every earlier revision of the sheet, even one that's unchecked or rejected.
  An unchecked one can then no longer be checked. A rejection supersedes nothing.
- A writer gets `own_revision` even if the revision is already checked or superseded.
- A check that's already recorded stands, even one that rule 3 would now refuse.
- A revision is checked once. To overturn a rejection, register a new revision.
- Revisions and checks can't be edited or deleted, and an account can't be renamed or deleted. A
  sheet can't be deleted, and only its number and title can be corrected.
- A transmittal that names any revision that isn't current, or anyone who isn't one of the project's
  recipients, is refused whole.
- A package is acknowledged whole, and can be even after its revisions are superseded. Acknowledging
  it again changes nothing, and the first time stands.
- A recipient isn't shown who else was sent a package, or any revision's status.
- Someone whose roles are taken away loses their access, even to packages that they were sent. They
  stay in the project's history, its list of members and the manager's report.
- What a recipient "last acknowledged" goes by the time of their first acknowledgment of each
  package, even out of order. Someone who acknowledges revision B, and then an older package with
  revision A, is reported as holding A, and as having acknowledged the replacement too. The line
  goes once they acknowledge another package with that sheet's current revision.
- A revision's replacement is its sheet's current revision. A recipient who holds A and was sent B
  hasn't been sent the replacement once C is approved.
- The distribution goes by whether any package with the current revision was acknowledged, and the
  report by the last acknowledgment. So a line can be `acknowledged` while the report has it behind.
- A line in any state can be stopped. Sending the sheet by hand ends the stop even if they already
  had that revision.
- A catch-up's or a stop's list that's `null` gets 400, as a null note does. Only leaving it out
  means everyone, or every sheet.
- A filter with no value, such as `?state=`, filters nothing.
- Gaps in transmittal numbers and in ids may show how many packages others were sent.
- While a revocation waits for someone's write, their token still works in their other projects.
- Members are trusted not to flood the service, so nothing limits what they store or how fast they
  ask.
- Another program that skips the project's lock may cause a 500, so long as nothing goes out.
