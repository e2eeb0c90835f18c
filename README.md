# Drawing transmittal revision register

An HTTP service on Postgres that tracks drawing revisions, their independent checking, and exactly
which sheets each recipient was sent and acknowledged.

## Running it
It needs Postgres 14 or later, and makes its own tables. Any number of copies can share a database.

    stet build
    export ADMIN_TOKEN=$(openssl rand -hex 16)
    kit/bin/with-database tmp/main &

That starts a development database. For your own, set `DATABASE_URL` and run the program by itself.
It listens on `HOST` and `PORT` (127.0.0.1:8080), and `HOSTS` lists the names that it answers to.

To upgrade from a build that can't correct sheets, stop its copies first, since they would show a
correction on transmittals that were already issued. They won't start again afterward. The first
start takes about 3 seconds for 200,000 items in transmittals.

Once it's ready, this takes a drawing from its drafter to its recipient, on a new database:

    call() { curl -s -X "$2" "127.0.0.1:8080$3" -H "Authorization: Bearer $1" ${4:+--json "$4"}; echo; }
    hire() {
      call $ADMIN_TOKEN POST /admin/accounts "{\"name\": \"$2\"}" >&2
      call $ADMIN_TOKEN PUT /admin/projects/1/members/$1 "$3" >&2
      call $ADMIN_TOKEN POST /admin/accounts/$1/token | cut -d '"' -f 4
    }
    revise() {
      sum=$(echo "drawing $1" | sha256sum | cut -c 1-64)
      call $dee POST /projects/1/sheets/1/revisions \
        "{\"label\": \"$1\", \"file_location\": \"vault/S-101-$1.pdf\", \"file_sha256\": \"$sum\"}"
    }

    call $ADMIN_TOKEN POST /admin/projects '{"name": "Harbor Bridge"}'
    dee=$(hire 1 Dee '{"drafter": true}')
    cho=$(hire 2 Cho '{"checker": true, "manager": true}')
    rae=$(hire 3 Rae '{"recipient": true}')

    call $dee POST /projects/1/sheets '{"number": "S-101", "title": "Deck plan"}'
    revise A
    call $cho POST /projects/1/revisions/1/check '{"verdict": "approved"}'
    call $dee POST /projects/1/transmittals '{"subject": "For construction", "revision_ids": [1], "recipient_ids": [3]}'
    call $rae POST /projects/1/inbox/1/acknowledgment

    revise B
    call $cho POST /projects/1/revisions/2/check '{"verdict": "approved"}'
    call $cho GET /projects/1/superseded-acknowledgments  # Rae holds A, and hasn't been sent B
    call $dee GET '/projects/1/distribution?state=unsent'
    call $dee POST /projects/1/distribution/catch-ups '{"subject": "Revised"}'  # sends her B

## Routes
Send `Authorization: Bearer TOKEN`. The administrator's token is `ADMIN_TOKEN`, and they have no role
in any project.

| Route | Who | What it does |
|-|-|-|
| `POST`, `GET /admin/accounts` | administrator | Adds an account, `{name}`, or lists them |
| `POST`, `DELETE /admin/accounts/:account/token` | administrator | Replaces its token and shows that once, or revokes it |
| `POST`, `GET /admin/projects` | administrator | Adds a project, `{name}`, or lists them |
| `PUT /admin/projects/:project/members/:account` | administrator | Sets the roles `{manager?, drafter?, checker?, recipient?}`, each true or false. `{}` takes them all away |
| `GET /admin/projects/:project/members` | administrator | Lists members and their roles |
| `GET /projects` | any account | Lists the caller's projects |
| `GET /healthz` | anyone | Says that the server is up |

The rest are under `/projects/:project`. The *office* is its managers, drafters and checkers. Someone
with the wrong role gets 403, and someone with none gets 404.

| Route | Who | What it does |
|-|-|-|
| `GET /members` | office | Lists members and their roles |
| `POST /sheets` | drafter | Adds a sheet, `{number, title}` |
| `GET /sheets`, `/sheets/:sheet` | office | Shows sheets, with their current revisions |
| `PATCH /sheets/:sheet` | drafter | Corrects `{number?, title?}`, which needs at least one, and shows the sheet |
| `POST /sheets/:sheet/revisions` | drafter | Registers `{label, file_location, file_sha256, description?}` |
| `GET /sheets/:sheet/revisions`, `/revisions/:revision` | office | Shows revisions, with their checks. A `status` is `pending`, `current`, `rejected` or `superseded` |
| `GET /pending-revisions` | office | Lists those that wait for a check |
| `POST /revisions/:revision/check` | checker | Records `{verdict, comment?}`, where the verdict is `approved` or `rejected` |
| `POST /transmittals` | drafter | Issues `{subject, revision_ids, recipient_ids, note?}`, under the project's next number |
| `GET /transmittals`, `/transmittals/:transmittal` | office | Lists them, newest first, or shows one with its items and recipients |
| `GET /transmittals/:transmittal/acknowledgments` | office | Shows its items, and when each recipient accepted them |
| `GET /inbox`, `/inbox/:transmittal` | recipient | Lists the caller's packages, or shows one with its items |
| `POST /inbox/:transmittal/acknowledgment` | recipient | Acknowledges it, and shows what was accepted |
| `GET /superseded-acknowledgments` | manager | Has a line for each recipient and sheet whose last acknowledged revision is superseded, with `replacement_sent` and `replacement_acknowledged` |
| `GET /distribution` | office | Has a line for each present recipient and each sheet that they were ever sent, in order of those ids. Filter by any of `recipient_id`, `sheet_id` and `state` |
| `POST /distribution/catch-ups` | drafter | Takes `{subject, note?, recipient_ids?, sheet_ids?}`, sends the current revision for each `unsent` line within those lists, and answers `{transmittals}` |
| `POST /distribution/stops` | drafter | Stops the lines of `{recipient_id, sheet_ids?}`, and answers `{stopped}`, the count of those newly stopped |

- **A line of the distribution** has `recipient_id`, `recipient_name`, `sheet_id`, `sheet_number`,
  `current_revision_id` and `current_label`. Its `transmittal_id` and `sent_label` are from the
  latest transmittal that sent them the sheet. Its `state` is the first that fits of `stopped`,
  `unsent` (they haven't been sent the current revision), `acknowledged` (they've acknowledged any
  package that has it) and `unacknowledged`.
- **A catch-up** issues ordinary transmittals, or none if there's nothing to send. People who need
  exactly the same revisions share one, cut by id into runs of 200 people and 1,000 sheets. They're
  numbered by their lowest recipient id, and then their lowest sheet id. A drafter who loses access
  just as theirs is saved may get 409 `already_done`, which means that it went out.
- **A stop** keeps catch-ups from sending that person that sheet, until a drafter sends it to them by
  `POST /transmittals`. It works while they lack the role, and passes over a sheet that they were
  never sent.
- **A catch-up's or a stop's choices** go in the body. With any query parameter, such as the list's
  `?recipient_id=`, it gets 400 and saves nothing.
- **A correction** follows the rules for a new sheet, and frees the old number at once. A field
  that's left out keeps its value, and a `null` gets 400. It needs no check and isn't a revision, so
  it makes no line `unsent`. The list of sheets, the distribution, the report and later transmittals
  have the new number and title. A transmittal that's already issued, with its packages and
  acknowledgments, keeps the ones that it went out with.
- **Drawing files** stay in your own store. A revision has its file's location and SHA-256, in
  lower-case hex, so a recipient can tell that they have the right one. The server never fetches it.
- **A revision's writers** can neither approve nor reject it. They're whoever registered it, which
  is its `author_id`, and anyone who registered an earlier revision of that sheet with the same
  SHA-256. A file that differs by one byte, or is put on another sheet, isn't recognized. Nor is one
  person with two accounts, so only the administrator makes those.
- **Sheet numbers and revision labels** are the drafter's, as on the title block. They're made of
  A-Z, 0-9, `-`, `.` and `_`. A number is unique in its project, and a label in its sheet.
- **Limits.** A transmittal has up to 1,000 revisions and 200 recipients. A catch-up's or a stop's
  list has 1 to 1,000 different sheets, or 1 to 200 recipients. A label has up to 16 characters, a
  sheet number 64, a name, title or subject 200, and other text 2,000. A request's address and headers
  have up to 32 KiB together, or it gets 414 or 431.
- **Text** is kept as sent. A name, title, subject or file location is refused if it has nothing but
  white space, U+200B, U+200C, U+200D, U+2060 and U+FEFF. Any text with a NUL (U+0000) is refused.
  Either way, the 400 names the `field`.
- **A list** is `{items, next?}`, with up to 200 items. Ask for more with `?after=NEXT`, and for fewer
  with `?limit=`.
- **To retry a write safely,** send the same `Idempotency-Key` header, within a day.
- **An error** is `{error, code?, field?}`. The register's own codes are `own_revision` (403);
  `number_taken`, `label_taken`, `already_checked`, `superseded` and `not_current` (409); and
  `unknown_revision`, `unknown_sheet` and `not_a_recipient` (422).

## What it doesn't do
- **A correction tells nobody,** needs no check and leaves no record. Only later transmittals have the
  new number and title, and the old ones are kept only in those that went out with them. To tell
  holders of a new number, send the sheet again with a note.
- **Writers go by the sheet, not its number,** so a new sheet that takes over a number starts with
  none. Registering a file later makes nobody a writer of an earlier revision.
- **An approval can't be withdrawn.** Only approving a later revision ends it.
- **Labels aren't compared,** so an old revision that's entered late and approved becomes current.
- **Someone who never acknowledged a sheet** is in the distribution, and not in the report.
- **A sheet that's renumbered between two pages** of the list may be missed, or be on both.
- **A stop for someone who was sent nothing,** or doesn't exist, gets `{"stopped": 0}`.
- **A catch-up of some 10 million lines may get 500,** and so may a report on a sheet with thousands
  of issued revisions. Ask for fewer people or lines at a time, by `recipient_ids`, `sheet_ids` or the
  report's `?limit=`.

## What's proved, and what isn't
NOTES.md numbers the rules. A proof can't see what SQL does, so each is about the rows that a request
was given. That the right rows are read and saved is only tested. That includes finding a sheet's
latest approval, a revision's writers and the `unsent` lines, and keeping revisions and
acknowledgments in order.

**Proved:**
- *Rule 1.* No route saves a transmittal unless it found each of the revisions current, in the same
  transaction.
- *Rule 2.* A revision is current exactly when it's approved and no later one of its sheet is. An
  approval makes it current, and supersedes just the earlier ones. A superseded revision stays so,
  as long as no approval is removed, which the database checks.
- *Rule 3.* No route saves a check unless it found, in the same transaction, that the checker isn't
  one of the revision's writers, and that the revision is neither checked nor superseded. Writers go
  by the sheet and not its number, so a new sheet that takes over a number starts with none.
- *Rule 6.* For each person and sheet that the report looks at, there's a line just when the revision
  that they last acknowledged is earlier than the current one. It names that acknowledgment, and
  says truly whether they were sent the replacement, and have acknowledged it. That the report
  misses nobody is only tested.
- *Rule 8.* A catch-up's plan gives each person all the sheets that they were found to need, and no
  others. No package in it is empty, or over the limits that it was planned for. It's only tested
  that those are a transmittal's limits, that the plan is what goes out, and that nobody gets a sheet
  twice. Who shares a package, and the packages' order, are only tested too.
- *The lock.* A request asks for a project's lock before it decides on a transmittal, a catch-up or a
  check, and before it saves a sheet, a correction, a revision, an acknowledgment, a stop or a change
  of roles. It does both in one transaction. It's only tested that this is the right project's lock,
  and that it makes changes take turns. So what happens when requests arrive at the same moment isn't
  proved, for any rule.

**Checked as the server runs,** and the request fails with 500 if it isn't so:
- A sheet's latest approval, as it was read, doesn't contradict the revision's own verdict.
- Everyone whom the report's query picks is behind, by a second query and the proved function.

**Checked by the database on every commit,** whichever program writes, unless it turns triggers off:
- What goes out is its sheet's current revision, and no new check is by one of the revision's
  writers. If a program that skips the project's lock approves a revision while the server is
  issuing the last one, the drafter may get a 500 and not a 409. Nothing goes out.
- *Rule 4.* Revisions, checks, transmittals and acknowledgments are never changed or deleted, and
  nothing is added to an issued transmittal. Each item is given its own copy of its sheet's number
  and title as it's issued. A sheet keeps its id and its project, an account keeps its id and its
  name, and neither is ever deleted.
- *Rule 10.* No two sheets of a project have the same number.
- Only someone who was sent a package has an acknowledgment of it, and only one.

The database doesn't keep acknowledgments in order. Another program that adds one has to lock the
recipient's row in `member` first, `for update`, or the report may take the wrong one for the last.
Locking the row in `project` won't do, since the server's lock on a project is an advisory one.

A sheet's revisions are ordered by their `sequence`, which another program has to give. It has to let
the database choose each transmittal's `id`, since the latest is the one with the highest. Otherwise
a line may show an earlier `sent_label`, and sending the sheet by hand may not end a stop.

**Only tested:**
- Sign-in, and each mix of roles on each of a project's routes.
- *Rule 3.* That a revision's writers are all found, and nobody else is refused as one, against a
  plain model in which files come round again. That a database with an older check by a writer
  opens.
- *Rule 4.* That a transmittal, its package and its acknowledgments read the same after a
  correction, byte for byte, even if they were saved before sheets could be corrected.
- That the database copies those names, and accepts and refuses the same writes, for a program whose
  search path is empty or has tables of the same names, with the register in `public` or elsewhere.
- *Rule 5.* A recipient's replies are the same, byte for byte, whatever is in other people's
  packages, whoever else was sent theirs or has acknowledged it, and whether or not it's superseded.
  Another project's replies don't depend on this one's packages. Gaps in ids and numbers do show how
  many there are, and timing isn't compared.
- *Rule 7.* Each write, held up in its body, in the queue or as it saves, while its caller loses
  their token or their roles. A transmittal that races the removal of its recipient.
- That a catch-up holds up no other project, even for its own drafter, while 30 of any one write are
  waiting for it, or 700 acknowledgments. That a revocation which gives up leaves the token working.
- That each field of free text keeps what it's sent, or refuses blank text or a NUL by name.
- The whole report, the distribution, each catch-up, stop and correction, each transmittal's items,
  each status and each inbox, against a plain model with two projects, changing roles, small pages
  and revisions that are stored in any order.
- *Rule 8.* Catch-ups that race each other, an approval, a stop or a transmittal, in simulation. All
  but the last are raced on two real copies of the server too.
- That a catch-up or a stop with any query string is refused, and saves nothing.
- *Rule 8.* That a catch-up goes out whole or not at all, and once if it's retried, through crashes
  and lost replies.
- *Rule 9.* What ends a stop, and that one changes no transmittal, inbox or line of the report.
- *Rule 10.* That when corrections and a new sheet race for a number, one gets it and the rest get
  `number_taken`, in simulation and on two real copies of the server.
- *Rule 11.* That a correction changes no status, stop or line's state. It saves both fields or
  neither, through crashes and lost replies.
- Approvals that race transmittals: in simulation, on two real copies of the server, and against a
  program that skips the lock, at each isolation level.
- Acknowledgments that race each other, an approval or the report, and one that's held uncommitted
  while another tries to overtake it, where either may be another program's.
- That a retried transmittal goes out once and whole, through crashes and lost replies.
- That the report reads at most two rows for each item and recipient, on two projects of 1,000
  sheets, with and without Postgres's statistics.
- That a project's routes together read at most 100 rows for each of its revisions and items, on
  three shapes of project, whether the statistics are missing, fresh or older than the project. The
  three under /distribution are counted apart, and may read as many again.
- That a large project's routes take at most three times their usual work beside up to 20,000 small
  projects, whether the statistics are fresh or older than it.

The report reads all of a project's acknowledgments. With 1,000 sheets that 200 recipients had each
acknowledged 30 times, a page took about 2 seconds. So did a page about one sheet with 1,000
revisions. Nothing limits how many a manager asks for at once, and 30 large ones held up other
projects for 4 seconds.

With 200,000 lines in the distribution, on four cores that Postgres shared:

| Request | Took | If each line had been sent 30 times |
|-|-|-|
| A page, whether early or late in the list | 0.05 s | 0.15 s |
| A page whose `state` makes it look at every line | 0.25 s | 3 to 4 s |
| A catch-up where 200 people each need a different 50 of 1,000 sheets | 1.3 s | 10 s |
| A catch-up where they each need a different 999 | 12 s | |

A catch-up has ten minutes to finish. The project's other writes wait for it, and get 503 after their
usual 30 seconds. So does revoking or replacing its drafter's token, or changing a role in that
project. **After a 503 the token or the role still works,** so try again until you get a 2xx.

Other projects don't wait. However many writes are waiting, a project's members hold two of a copy's
database connections, and the administrator one for each project or token that they're changing. A
copy has 14 for those, unless you raise `SQL_POOL` from 16, so seven busy projects at once can still
use them up. It holds up to 4,096 requests at a time.

Most of the scripts in test/ need `psql`, and are skipped without it.
