# Notes

## Rules that must always hold
1. Only a sheet's current approved revision goes out, even if an approval and a transmittal arrive
   at the same moment.
2. Approving a revision supersedes all of that sheet's earlier ones, even those that are unchecked
   or rejected. They can never be checked or become current again. A rejection supersedes nothing.
3. Nobody checks a revision that they wrote, whatever roles they hold. Someone wrote it if they
   registered it, or an earlier revision of the same sheet with the same SHA-256, whatever that
   one's status. Any other checker can check it.
4. The record never changes. No revision, check, transmittal or acknowledgment is edited or deleted,
   no sheet or account is deleted, and no account is renamed. So an acknowledgment always shows the
   exact set that was accepted. A transmittal has its sheets' numbers and titles as they were when
   it was issued, and in that order, whichever program issued it.
5. Recipients see and acknowledge only their own packages, and nobody sees a project that they
   aren't in. A recipient isn't shown who else was sent a package, or any revision's status.
6. The manager's report has everyone who last acknowledged a revision that's now superseded, and
   nobody else, and says truly whether they were sent its replacement, which is the sheet's current
   revision.
7. Once the administrator has been told that a token or a role has ended, nothing more is saved on
   the strength of it, even by a request that was already under way.
8. A catch-up sends exactly the lines that its drafter chose and that are `unsent` as it's issued,
   even if an approval, a stop, a transmittal or another catch-up arrives at the same moment, and in
   whatever order the revisions were stored. All of its transmittals are issued, or none, and each
   is under rules 1 and 4.
9. A stop changes no transmittal, acknowledgment, inbox or line of the manager's report. It ends
   when that person is sent that sheet by hand, even in a revision that they already had, and in no
   other way.
10. No two sheets of a project have the same number at once, even if corrections and new sheets
    arrive at the same moment.
11. A correction changes only a sheet's number and title. The sheet keeps its id, revisions, checks
    and stops, and no revision's status or line's `state` changes.

## Other rules
- A revision is checked once. To overturn a rejection, register a new revision.
- If a check is refused for several reasons, `own_revision` comes first, then `already_checked`, and
  then `superseded`.
- A transmittal that names anyone who isn't one of the project's recipients, or any revision that
  isn't current, is refused whole. The error is about the recipients first, and then about the first
  such revision in its list.
- A package is acknowledged whole, and can be even after its revisions are superseded. Acknowledging
  it again changes nothing, and the first time stands.
- Someone whose roles are taken away loses their access, even to packages that they were sent. They
  stay in the project's history, its list of members and the manager's report.
- What a recipient "last acknowledged" goes by the time of their first acknowledgment of each
  package. Someone who acknowledges revision B, and then an older package with revision A, is
  reported as holding A, and as having acknowledged the replacement too, while the distribution has
  them `acknowledged`. They leave the report once they acknowledge another package with the current
  revision.
- A line in any state can be stopped.
- A catch-up's or a stop's list that's `null` gets 400, as a null note does. Only leaving it out
  means everyone, or every sheet.
- A filter with no value, such as `?state=`, filters nothing.
- While a revocation waits for someone's write, their token still works in their other projects.
- Members are trusted not to flood the service, so nothing limits what they store or how fast they
  ask.
