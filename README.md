# Drawing transmittal revision register

This is an HTTP service on Postgres for an engineering office. It records who was sent which drawing,
so that nobody goes on building from an old one.

A *drafter* registers each revision of a sheet, and a *checker* who didn't write it approves or
rejects it. An approved revision is *current*, and *supersedes* the earlier ones. The drafter sends
current revisions out in a *transmittal*, a numbered package that never changes, and each *recipient*
acknowledges it. A *manager* can then ask who still holds a superseded revision. The drawing files
stay in your own store.

## Try it
From this folder, build the server and start it on a new, temporary database. If it doesn't come up,
server.log says why.

    stet build
    export ADMIN_TOKEN=$(openssl rand -hex 16)
    DATA=$(mktemp -d) kit/bin/with-database tmp/main 2> server.log &
    until curl -sf -o /dev/null 127.0.0.1:8080/healthz; do sleep 1; done

In the same shell, take a drawing from its drafter to its recipient, and then revise it.

    call() { curl -s -X "$2" "127.0.0.1:8080$3" -H "Authorization: Bearer $1" ${4:+--json "$4"}; echo; }
    hire() {
      call $ADMIN_TOKEN POST /admin/accounts "{\"name\": \"$2\"}" >&2
      call $ADMIN_TOKEN PUT /admin/projects/1/members/$1 "$3" >&2
      call $ADMIN_TOKEN POST /admin/accounts/$1/token | cut -d '"' -f 4
    }
    revise() {
      sum=$(echo "drawing $1" | sha256sum | cut -c 1-64)
      call $dee POST /projects/1/sheets/1/revisions \
        "{\"label\": \"$1\", \"file_location\": \"vault/S-101-$1.pdf\", \"file_sha256\": \"$sum\"}"
    }

    call $ADMIN_TOKEN POST /admin/projects '{"name": "Harbor Bridge"}'
    dee=$(hire 1 Dee '{"drafter": true}')
    cho=$(hire 2 Cho '{"checker": true, "manager": true}')
    rae=$(hire 3 Rae '{"recipient": true}')

    call $dee POST /projects/1/sheets '{"number": "S-101", "title": "Deck plan"}'
    revise A
    call $cho POST /projects/1/revisions/1/check '{"verdict": "approved"}'
    call $dee POST /projects/1/transmittals '{"subject": "For construction", "revision_ids": [1], "recipient_ids": [3]}'
    call $rae POST /projects/1/inbox/1/acknowledgment

    revise B
    call $cho POST /projects/1/revisions/2/check '{"verdict": "approved"}'
    call $cho GET /projects/1/superseded-acknowledgments
    call $dee POST /projects/1/distribution/catch-ups '{"subject": "Revised"}'

The manager's report shows that Rae holds A, with `"replacement_sent":false`. The last call sends her
B, as transmittal 2. Stop the server with `kill $!`.

## Routes
Send `Authorization: Bearer TOKEN`. The administrator's token is `ADMIN_TOKEN`, and they have no role
in any project.

| Route | Who | What it does |
|-|-|-|
| `POST`, `GET /admin/accounts` | administrator | Adds an account, `{name}`, or lists them |
| `POST`, `DELETE /admin/accounts/:account/token` | administrator | Replaces its token and shows that once, or revokes it |
| `POST`, `GET /admin/projects` | administrator | Adds a project, `{name}`, or lists them |
| `PUT /admin/projects/:project/members/:account` | administrator | Sets the roles `{manager?, drafter?, checker?, recipient?}`, each true or false. `{}` takes them all away |
| `GET /admin/projects/:project/members` | administrator | Lists members and their roles |
| `GET /projects` | any account | Lists the caller's projects |
| `GET /healthz` | anyone | Says that the server is up |

The rest are under `/projects/:project`. The *office* is its managers, drafters and checkers. Someone
with the wrong role gets 403, and someone with none gets 404.

| Route | Who | What it does |
|-|-|-|
| `GET /members` | office | Lists members and their roles |
| `POST /sheets` | drafter | Adds a sheet, `{number, title}` |
| `GET /sheets`, `/sheets/:sheet` | office | Shows sheets, with their current revisions |
| `PATCH /sheets/:sheet` | drafter | Corrects `{number?, title?}` |
| `POST /sheets/:sheet/revisions` | drafter | Registers `{label, file_location, file_sha256, description?}` |
| `GET /sheets/:sheet/revisions`, `/revisions/:revision` | office | Shows revisions, with their checks. A `status` is `pending`, `current`, `rejected` or `superseded` |
| `GET /pending-revisions` | office | Lists those that wait for a check, oldest first |
| `POST /revisions/:revision/check` | checker | Records `{verdict, comment?}`, where the verdict is `approved` or `rejected` |
| `POST /transmittals` | drafter | Issues `{subject, revision_ids, recipient_ids, note?}` |
| `GET /transmittals`, `/transmittals/:transmittal` | office | Lists them, newest first, or shows one |
| `GET /transmittals/:transmittal/acknowledgments` | office | Shows its items, and when each recipient accepted them |
| `GET /inbox`, `/inbox/:transmittal` | recipient | Lists the caller's packages, or shows one |
| `POST /inbox/:transmittal/acknowledgment` | recipient | Acknowledges it, and shows what was accepted |
| `GET /superseded-acknowledgments` | manager | Reports each recipient and sheet whose last acknowledged revision is superseded, with `replacement_sent` and `replacement_acknowledged` |
| `GET /distribution` | office | Lists who was sent which sheet. Filter by `recipient_id`, `sheet_id` or `state` |
| `POST /distribution/catch-ups` | drafter | Takes `{subject, note?, recipient_ids?, sheet_ids?}`, and answers `{transmittals}` |
| `POST /distribution/stops` | drafter | Takes `{recipient_id, sheet_ids?}`, and answers `{stopped}`, the count of lines newly stopped |

A list is `{items, next?}`. Ask for more with `?after=NEXT`, and for fewer with `?limit=`. To retry a
write safely, send the same `Idempotency-Key` header within a day.

An error is `{error, code?, field?}`. The register's own codes are `own_revision` (403);
`number_taken`, `label_taken`, `already_checked`, `superseded` and `not_current` (409); and
`unknown_revision`, `unknown_sheet` and `not_a_recipient` (422).

## How it works
**Revisions** are in the order that they were registered. Labels aren't compared, so an old revision
that's entered late and approved becomes current. An approval can't be withdrawn, except by approving
a later revision. Each revision names its file by location and SHA-256, in lower-case hex, and the
server never fetches it.

**A revision's writers** can't check it. They're its `author_id`, who registered it, and anyone who
registered an earlier revision of that sheet with the same SHA-256. A later registration doesn't
count. Nor does a file that differs by one byte or is on another sheet, even one that has taken over
the number. One person with two accounts isn't recognized, so only the administrator makes accounts.

**A correction** changes a sheet's number, its title or both, under the rules for a new sheet, and
frees the old number at once. A field that's left out keeps its value, and a `null` gets 400. Issued
transmittals keep the old number and title, and everything else shows the new ones. A correction needs
no check, tells nobody and leaves no record, so to tell holders, send the sheet again with a note. A
sheet that's renumbered between two pages of the list may be missed, or be on both.

**The distribution** has a line for each present recipient and each sheet that they were ever sent, in
order of those ids. So it has people who never acknowledged a sheet, whom the report leaves out. A
line has `recipient_id`, `recipient_name`, `sheet_id`, `sheet_number`, `current_revision_id` and
`current_label`. Its `transmittal_id` and `sent_label` are from the latest transmittal that sent them
the sheet. Its `state` is the first that fits of `stopped`, `unsent` (they haven't been sent the
current revision), `acknowledged` (they've acknowledged any package that has it) and `unacknowledged`.

**A catch-up** sends the current revision for each `unsent` line within its lists, in ordinary
transmittals. People who need exactly the same revisions share one, cut by id into runs of 200 people
and 1,000 sheets. They're numbered by their lowest recipient id, and then their lowest sheet id. A
drafter who loses access just as theirs is saved may get 409 `already_done`, which means that it went
out.

**A stop** keeps catch-ups from sending that person that sheet, until a drafter sends it by
`POST /transmittals`. It works while they lack the role. It passes over a sheet that they were never
sent, so a stop for someone who was sent nothing, or doesn't exist, gets `{"stopped": 0}`. A stop or a
catch-up with any query parameter gets 400, since its choices go in the body.

## Limits
- A transmittal, or a list in a catch-up or a stop, has 1 to 1,000 different revisions or sheets, and
  1 to 200 different recipients. A page has up to 200 items.
- A sheet number has up to 64 characters and a label 16, from A-Z, 0-9, `-`, `.` and `_`. A number is
  unique in its project, and a label in its sheet.
- A name, title or subject has up to 200 characters, and other text 2,000. Text is kept as sent, but
  can't have a NUL (U+0000). A name, title, subject or file location needs more than white space,
  U+200B, U+200C, U+200D, U+2060 and U+FEFF. The 400 names the `field`.
- A body over 65,536 bytes gets 413. An address and headers over 32 KiB together get 414 or 431.
- A catch-up of some 10 million lines may get 500, and so may a report on a sheet with thousands of
  issued revisions. Ask for less at a time, by `recipient_ids`, `sheet_ids` or the report's `?limit=`.
- Gaps in ids and transmittal numbers may show how many packages others were sent.

## Running it for an office
Set `DATABASE_URL` to Postgres 14 or later, and `ADMIN_TOKEN` to at least 16 bytes. The server makes
its own tables, and any number of copies can share them. It listens on `HOST` and `PORT`
(127.0.0.1:8080), and `HOSTS` lists the names that it answers to.

**Upgrading.** Stop any copies of a build that can't correct sheets first, since they would show
corrections on issued transmittals. They won't start again afterward. The first start takes about 3
seconds for 200,000 items in transmittals.

**Waiting.** A catch-up has ten minutes to finish. The project's other writes wait for it, and get 503
after 30 seconds. So does revoking or replacing its drafter's token, or changing a role in that
project. **After a 503 the token or the role still works,** so try again until you get a 2xx.

**Connections.** However many writes are waiting, a project's members hold two of a copy's database
connections, and the administrator one for each project or token that they're changing. A copy has 14
for those, unless you raise `SQL_POOL` from 16, so seven busy projects at once can use them up. Until
then, other projects don't wait. A copy holds up to 4,096 requests at a time.

**Timings.** These are for 200,000 lines in the distribution, on four cores that Postgres shared:

| Request | Took | If each line had been sent 30 times |
|-|-|-|
| A page, whether early or late in the list | 0.05 s | 0.15 s |
| A page whose `state` makes it look at every line | 0.25 s | 3 to 4 s |
| A catch-up where 200 people each need a different 50 of 1,000 sheets | 1.3 s | 10 s |
| A catch-up where they each need a different 999 | 12 s | |

The report reads all of a project's acknowledgments. A page took about 2 seconds with each of those
lines acknowledged 30 times, and so did a page about one sheet with 1,000 revisions. Nothing limits
how many a manager asks for at once, and 30 large ones held up other projects for 4 seconds.

## Importing with another program
Another program may add rows straight to the database, so long as it leaves the triggers on. The
database then checks the rules listed below, but these are up to that program:

- Give each revision its `sequence`, which orders a sheet's revisions. Their ids may be in any order.
- Let the database choose each transmittal's `id`, since the latest is the one with the highest.
  Otherwise a line may show an earlier `sent_label`, and sending the sheet by hand may not end a stop.
- Before adding an acknowledgment, lock the recipient's row in `member`, `for update`, or the report
  may take the wrong one for the last. The row in `project` won't do, since the server's lock on a
  project is an advisory one.

If it skips the project's lock and approves a revision while the server is issuing the last one, the drafter
may get 500 and not 409. Nothing goes out.

## What's proved, and what's only tested
NOTES.md numbers the rules. `stet prove` checks the proofs, and `stet test --scripts` runs the tests.
Most of the scripts need `psql`, and are skipped without it.

**Proved.** A proof can't see what SQL does, so each is about the rows that a request was given.
- No route saves a transmittal unless it found each of its revisions current, in the same transaction
  (rule 1).
- A revision is current exactly when it's approved and no later one of its sheet is. An approval
  supersedes just the earlier ones, and they stay superseded as long as no approval is removed (rule 2).
- No route saves a check unless it found, in the same transaction, that the checker isn't one of the
  revision's writers, and that the revision is neither checked nor superseded (rule 3).
- For each person and sheet that the report looks at, there's a line just when the revision that they
  last acknowledged is earlier than the current one. It names that acknowledgment, and says truly
  whether they were sent the replacement, and have acknowledged it (rule 6).
- A catch-up's plan gives each person just the sheets that they were found to need. No package in it
  is empty, or over the limits that it was planned for (rule 8).
- A request asks for a project's lock before it decides on a transmittal, a catch-up or a check, and
  before it saves a sheet, a correction, a revision, an acknowledgment, a stop or a change of roles. It
  does both in one transaction.

**Checked as the server runs.** A request gets 500 if a sheet's latest approval contradicts a
revision's own verdict, or if the report's query picks someone who isn't behind.

**Checked by the database,** on every commit and whichever program writes:
- What goes out is its sheet's current revision, and no new check is by a writer (rules 1 and 3).
- Revisions, checks, transmittals and acknowledgments are never changed or deleted, and nothing is
  added to an issued transmittal. Each item gets its own copy of its sheet's number and title. A sheet
  keeps its id and project, an account keeps its id and name, and neither is deleted (rule 4).
- No two sheets of a project have the same number (rule 10).
- Only someone who was sent a package has an acknowledgment of it, and only one.

**Only tested:**
- The right rows are read and saved. That includes finding a sheet's latest approval, a revision's
  writers, the `unsent` lines and everyone who belongs in the report, and keeping revisions and
  acknowledgments in order. Random requests are compared with a plain model.
- A catch-up's plan is what goes out, within a transmittal's limits, shared and numbered as above, and
  nobody gets a sheet twice.
- The lock is the right project's, and makes changes take turns. So no rule is proved for requests
  that arrive at the same moment. They're raced in simulation, on two real copies of the server, and
  against a program that skips the lock.
- Sign-in and each mix of roles reach just the routes above. A recipient's or another project's
  replies are the same whatever others were sent, though timing isn't compared (rule 5).
- Nothing is saved once a token or a role has ended (rule 7).
- Through crashes and lost replies, a transmittal or a catch-up goes out whole or not at all, and once
  if it's retried, and a correction saves both fields or neither.
- Stops and corrections change only what they should (rules 9 and 11).
- Earlier builds' databases open, with their checks and transmittals as they were. The database's own
  checks hold whatever an importer's search path is.
- A catch-up holds up no other project while 30 of any one write wait for it, or 700 acknowledgments.
- On the large projects that are tried, the report reads at most two rows for each item and recipient.
  The routes together read at most 100 for each revision and item, and those under /distribution as
  many again. Beside up to 20,000 small projects, they take at most three times their usual work.
