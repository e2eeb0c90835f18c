# Reviews

## 2027-01-07, at ec2849f
Two bugs, both on unusual databases. No request got a wrong answer from data that the server wrote.

**Tried,** on the built server with Postgres 15, and found right:
- 10,000 random steps on 40 projects, against a new model of checks, corrections, transmittals,
  acknowledgments, stops, catch-ups, the distribution and the report, with small pages.
- Odd bodies, text, ids and cursors, strangers, wrong roles, and reused or replayed keys.
- 200 races of a correction, an approval and a transmittal, on two copies. A `kill -9` during a
  catch-up, and then its retry on both copies at once.
- An upgrade of 1,000,000 items that the build before corrections had served, killed partway and then
  run by two copies at once. Old packages read the same after a correction, and the old build refused
  to start.
- Another program's updates, deletes, truncates, late items and checks by the author.
- Each list on a project of 5,000 sheets and 100 recipients.

### Bugs
**1. Among many small projects, a large project's catch-up takes minutes, and its stop can fail.**
It takes a thousand or more projects of one or two sheets. Each small one here had its sheets
approved, sent in one transmittal and acknowledged, by plain inserts like `add_tiny_projects` in
test/any_statistics.py. `analyze` ran just before the requests. The right answer is about the time
that the project takes by itself, since README.md gives its times with no such condition.

Send A of 1,000 sheets to 200 people, approve B of each, and send each person a different one of the
Bs. Then `POST /distribution/catch-ups` with only a subject. README.md gives 12 s for this.

| Small projects | The catch-up took |
|-|-|
| 1, or 300, of one sheet | 18 s |
| 1,000 of three sheets, or 2,000 of five | 22 to 24 s |
| 1,000 or 2,000 of one sheet, or 3,000 of two | 109 to 114 s |

It grows faster than the project. Take 5,000 sheets, each revised and sent three times to 20 people
in ten packages, and then revised again:

| Request, for one person | Beside 1 small project | Beside 20,000 of one sheet |
|-|-|-|
| A transmittal of 1,000 sheets | 0.1 s | 8 s |
| A stop of all their sheets | 0.2 s | 16 s |
| A catch-up | 0.5 s | 91 s |

Up to three of those runs shared four cores. On a fuller database, with 100 recipients and nothing
else running, adding the 20,000 took one person's catch-up from 0.6 s to 188 s. One person's stop went
from 0.2 s to a 503 after 30 s. The project's other writes wait meanwhile.

**2. Another program can issue an item under a number and title that its sheet never had.** Sheet
`S` is S-101 "Deck plan", and `R` is its current revision. An importer has a temporary table that's
also named `sheet`, and turns no trigger off:

    create temp table sheet as select S::bigint id, 'X-9'::text number, 'Staged'::text title;
    begin;
    insert into public.transmittal …;  -- one item, one recipient
    insert into public.item (project_id, transmittal_id, sheet_id, revision_id, sheet_number, sheet_title)
      values (P, T, S, R, 'S-101', 'Deck plan');
    insert into public.delivery …;
    commit;

The package should show S-101 "Deck plan", since README.md says that each item is given its sheet's
number and title "whichever program writes". It committed, and the recipient's package shows X-9
"Staged", which can never be changed. With no temporary table but `set search_path = ''`, the same
good inserts are refused with `relation "sheet" does not exist`.

### For the owner to decide
Each was seen, and may be deliberate.

1. **Should a recipient be told that a sheet was renumbered?** Rae acknowledges S-110 A "Deck". It's
   corrected to S-101, and a catch-up sends nothing. A new sheet takes S-110, and she's sent its A.
   She now holds two different "S-110 A". Then the deck's B reaches her as S-101 B. A package's items
   have no sheet id or former number, so nothing tells her which drawing B replaces, and she may go on
   building from the old one. The report says that she holds "S-101 A", which she was never sent by
   that name.
2. **Should rule 3 follow a sheet's number?** Eli drafts and checks. Cho rejects his S-101 A. Eli
   corrects that sheet's number to VOID and adds a new S-101, where Dee registers the same file as A.
   Eli approves it, with 201, and it goes out as S-101 A. README.md allows this, as "another sheet",
   but before corrections it couldn't have gone out under the same number. Nothing records the change.
3. **Should a correction need a check, or leave a record?** One drafter moved S-1 "Deck" aside, gave
   the piers' sheet that number and title, and sent the piers' approved file out as S-1 "Deck".
4. **May one project's catch-up hold up others?** README.md names only "the project's other writes".
   During a 50-second catch-up, of 600 people who each needed a different 999 sheets:
   - Its drafter sent one correction in a second project, and got 503 after 30 s. That project's
     writes waited behind it, so someone else's acknowledgment there took 29 s.
   - In another run, once 13 of its recipients were waiting to acknowledge, an unrelated project's
     `GET /sheets` took 23 s.
   - Revoking the drafter's token got 503 after 30 s, and the token still worked afterward.
5. **Should the report have people who never acknowledged a sheet?** Sam was sent A, and B was
   approved. He's `unsent` in the distribution, and not in the report.
6. **Is it all right that a paged list of sheets can miss one?** S-4 became A-1 between two pages, and
   was on neither, with no sign of that.
