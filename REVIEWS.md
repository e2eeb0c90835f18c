# Reviews

## 2027-01-07, at ec2849f
Two bugs, both on unusual databases. No request got a wrong answer from data that the server wrote.

**Tried,** on the built server with Postgres 15, and found right:
- 10,000 random steps on 40 projects, against a new model of checks, corrections, transmittals,
  acknowledgments, stops, catch-ups, the distribution and the report, with small pages.
- Odd bodies, text, ids and cursors, strangers, wrong roles, and reused or replayed keys.
- 200 races of a correction, an approval and a transmittal, on two copies. A `kill -9` during a
  catch-up, and then its retry on both copies at once.
- An upgrade of 1,000,000 items that the build before corrections had served, killed partway and then
  run by two copies at once. Old packages read the same after a correction, and the old build refused
  to start.
- Another program's updates, deletes, truncates, late items and checks by the author.
- Each list on a project of 5,000 sheets and 100 recipients.

### Bugs
**1. Among many small projects, a large project's catch-up takes minutes, and its stop can fail.**
It takes a thousand or more projects of one or two sheets. Each small one here had its sheets
approved, sent in one transmittal and acknowledged, by plain inserts like `add_tiny_projects` in
test/any_statistics.py. `analyze` ran just before the requests. The right answer is about the time
that the project takes by itself, since README.md gives its times with no such condition.

Send A of 1,000 sheets to 200 people, approve B of each, and send each person a different one of the
Bs. Then `POST /distribution/catch-ups` with only a subject. README.md gives 12 s for this.

| Small projects | The catch-up took |
|-|-|
| 1, or 300, of one sheet | 18 s |
| 1,000 of three sheets, or 2,000 of five | 22 to 24 s |
| 1,000 or 2,000 of one sheet, or 3,000 of two | 109 to 114 s |

It grows faster than the project. Take 5,000 sheets, each revised and sent three times to 20 people
in ten packages, and then revised again:

| Request, for one person | Beside 1 small project | Beside 20,000 of one sheet |
|-|-|-|
| A transmittal of 1,000 sheets | 0.1 s | 8 s |
| A stop of all their sheets | 0.2 s | 16 s |
| A catch-up | 0.5 s | 91 s |

Up to three of those runs shared four cores. On a fuller database, with 100 recipients and nothing
else running, adding the 20,000 took one person's catch-up from 0.6 s to 188 s. One person's stop went
from 0.2 s to a 503 after 30 s. The project's other writes wait meanwhile.

**2. Another program can issue an item under a number and title that its sheet never had.** Sheet
`S` is S-101 "Deck plan", and `R` is its current revision. An importer has a temporary table that's
also named `sheet`, and turns no trigger off:

    create temp table sheet as select S::bigint id, 'X-9'::text number, 'Staged'::text title;
    begin;
    insert into public.transmittal …;  -- one item, one recipient
    insert into public.item (project_id, transmittal_id, sheet_id, revision_id, sheet_number, sheet_title)
      values (P, T, S, R, 'S-101', 'Deck plan');
    insert into public.delivery …;
    commit;

The package should show S-101 "Deck plan", since README.md says that each item is given its sheet's
number and title "whichever program writes". It committed, and the recipient's package shows X-9
"Staged", which can never be changed. With no temporary table but `set search_path = ''`, the same
good inserts are refused with `relation "sheet" does not exist`.

### For the owner to decide
Each was seen, and may be deliberate.

1. **Should a recipient be told that a sheet was renumbered?** Rae acknowledges S-110 A "Deck". It's
   corrected to S-101, and a catch-up sends nothing. A new sheet takes S-110, and she's sent its A.
   She now holds two different "S-110 A". Then the deck's B reaches her as S-101 B. A package's items
   have no sheet id or former number, so nothing tells her which drawing B replaces, and she may go on
   building from the old one. The report says that she holds "S-101 A", which she was never sent by
   that name.
2. **Should rule 3 follow a sheet's number?** Eli drafts and checks. Cho rejects his S-101 A. Eli
   corrects that sheet's number to VOID and adds a new S-101, where Dee registers the same file as A.
   Eli approves it, with 201, and it goes out as S-101 A. README.md allows this, as "another sheet",
   but before corrections it couldn't have gone out under the same number. Nothing records the change.
3. **Should a correction need a check, or leave a record?** One drafter moved S-1 "Deck" aside, gave
   the piers' sheet that number and title, and sent the piers' approved file out as S-1 "Deck".
4. **May one project's catch-up hold up others?** README.md names only "the project's other writes".
   During a 50-second catch-up, of 600 people who each needed a different 999 sheets:
   - Its drafter sent one correction in a second project, and got 503 after 30 s. That project's
     writes waited behind it, so someone else's acknowledgment there took 29 s.
   - In another run, once 13 of its recipients were waiting to acknowledge, an unrelated project's
     `GET /sheets` took 23 s.
   - Revoking the drafter's token got 503 after 30 s, and the token still worked afterward.
5. **Should the report have people who never acknowledged a sheet?** Sam was sent A, and B was
   approved. He's `unsent` in the distribution, and not in the report.
6. **Is it all right that a paged list of sheets can miss one?** S-4 became A-1 between two pages, and
   was on neither, with no sign of that.

## 2027-01-07, at 8823ed2
A second look at the same code, where the review above didn't go. Its bugs and questions still stand.
Three more bugs: one needs another program's writes, and two need a very large project. Again, no
request got a wrong answer from data that the server wrote.

**Tried,** on the built server with Postgres 15, and found right:
- 41,000 requests from 24 callers at once, on two copies, while tokens and roles changed. For half of
  the time, database connections were cut twice a second, and writes were retried under their keys.
  Nothing was lost, sent twice or sent when superseded, and no catch-up sent a line that it shouldn't
  have. The database's default isolation level, time zone and date style were unusual throughout.
- A long catch-up whose client hung up, or whose server froze or got SIGTERM, each retried on a second
  copy. A stranger, and another installation in a second schema, weren't held up by one.
- A `pg_dump` and restore, an upgrade straight from the first build (3aafb5e), and README.md's example.
- 24 requests on each of 60 random offices, with up to 400 projects, and 20,000 transmittals in one.
  Only catch-ups took over 1.5 s, and the longest took 22 s.
- One server that grew to 3,000 sheets and 200 recipients by HTTP alone, from an empty or tiny database.
- 200 people acknowledging an 8 MB package at once, and every page of a 200,000-line report.
- Misspelled and repeated fields, other encodings, odd keys, and a retry under a replaced token.

### Bugs
**1. If an importer adds revisions newest first, a line stays `unsent` for good, and every catch-up
sends it again.** Another program adds two revisions to a new sheet `S`, with the right sequences, and
turns no trigger off:

    insert into revision
      (project_id, sheet_id, sequence, label, description, file_location, file_sha256, author_id)
    values (P, S, 2, 'B', '', 'b', repeat('b', 64), DEE), (P, S, 1, 'A', '', 'a', repeat('a', 64), DEE);

The rest is by HTTP. Cho approves A, Dee sends it to Rae, and Rae acknowledges it. Cho approves B, a
catch-up sends it, and Rae acknowledges that too.

Her line should be `acknowledged`, with the `sent_label` B, and another catch-up should issue nothing
(rule 8). The server itself calls B current, and the manager's report rightly has no line for her. But
the distribution says `unsent`, and gives the `sent_label` A beside the id of the transmittal that has
B. Two more catch-ups each issued her B again, and the line stayed `unsent`. README.md tells other
programs how to keep acknowledgments in order, and asks nothing of them for revisions.

**2. A catch-up of some 10 million lines gets 500, long before its ten minutes.** Send A of 15,000
sheets to 1,000 people, approve B of each, and `POST /distribution/catch-ups` with only a subject. It
should issue 75 transmittals, since README.md limits only each one's size and the time.

Four tries out of four got 500 after about 20 s, with "this needs more CPU time than a request's limit
of 250 ms: it may have been done, so check before you try again". Nothing went out, and each try held
the project's lock. Five catch-ups of 200 people each did the whole job in 29 s. With 10 to 12 million
lines, as with 5,000 sheets and 2,000 people, it failed 9 times of 13. With 8 million or fewer it never
did. The limit is on CPU time, so those sizes depend on the machine.

**3. The manager's report gets 500 on a sheet with a very long history.** One sheet has 3,000 approved
revisions, each sent to the same 200 people and acknowledged. One more is approved.
`GET /superseded-acknowledgments` should give 200 lines. By itself it got 500 five times out of five,
with "this needs more CPU time than a request's limit of 250 ms: ask for less at a time". With 2,500
revisions it failed once in four, and with 2,000 or fewer it never did. `?limit=50` works.

### For the owner to decide
Each was seen, and may be deliberate.

1. **Should there be a way to withdraw an approval?** NOTES.md says "To overturn a verdict, register a
   new revision". C is approved, and then found to be wrong. Dee registers the same file as D, and Cho
   rejects it. C stays current, and the next catch-up sends out the file that was just rejected. Only
   approving another revision ends that.
2. **Should a revision that's entered late replace a newer one?** Rae holds C. Dee then registers B, to
   fill in the history, and Cho approves it. C is superseded for good, the report tells the manager that
   Rae needs B, and a catch-up sends it. NOTES.md says that labels aren't compared, but nothing warns.
3. **Should a catch-up or a stop refuse a query string?** The list's filter is `?recipient_id=`, but
   `POST /distribution/catch-ups?recipient_id=RAE` ignores it, and issued to Sam as well, which can't be
   undone. A stop ignores `?sheet_id=` too, and so stops every sheet. In the body, either name gets 400.
4. **Should a stop for an account that doesn't exist be refused?** It gets 200 with `{"stopped": 0}`, as
   a repeated stop does. A catch-up checks its recipients.
5. **Should rule 3 cover a later revision of the same file?** Dee registers a file as A, and Eli
   registers the same one as B. Eli then approves A, with 201, and that file is current.
