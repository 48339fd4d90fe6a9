# Reviews

## 2027-01-08, of 3d51e47
I found no wrong answer, lost data or panic, and one case of needless slowness.

### What I tried
- 10,000 random files against a day-by-day model of both systems, written apart from the project's own. They had late, tied and withdrawn notices, holds, periods from 0 days, and 33,464 returns after deletion. Half had a changeover. `decide`, `plan`, `compare --each-day --until`, the warnings and the exit codes all agreed.
- Odd files: a byte order mark, CRLF, bare CR, blank lines, stray quotes, extra and repeated columns, repeated rows, two files joined, a file cut short, odd and 5 MB names, bad dates, and both ends of the calendar.
- `invent` piped into `compare`, a full disk, the program run through a link, 100,000 careers, and 20,000 records for one person.

### Bug: `decide` is quadratic when namesakes join while others' names are waiting
This takes a large employer whose names have no Latin letters, so that all compete for `user`. Here 30,000 work in the spring, and 30,000 others start in the autumn:

    awk 'BEGIN {
      print "received,written,person,record,kind,first,last,name"
      for (n = 0; n < 30000; n++) print "2026-01-01,2026-01-01,a" n ",E,engagement,2026-01-01,2026-03-31,李明"
      for (n = 0; n < 30000; n++) print "2026-09-01,2026-09-01,b" n ",E,engagement,2026-09-01,,李明"
    }' > tmp/seasons.csv
    tmp/main decide tmp/seasons.csv

It should take about a second, as the same dates do with varied Latin names (0.7 s). It took 46 s, and half as many people took 12 s. Steady turnover does it too: 100,000 such people, who start on random days over ten years and stay 120 to 400 days, took 94 s. README.md says that the new rules "only go through the names that are reserved", but doesn't list this among its quadratic cases. The old module's life cycle isn't run here. `compare` and `plan`, which do run it, took 106 s and 91 s on the half-size file.

### For the owner to decide
Each of these follows the written rules, but could hurt somebody. All have the default periods, and the people are all J. Smiths unless it says otherwise.

1. **A changeover can give away the name of somebody who worked until yesterday.** ann has C1 for January 2025, and E1 from 2025-01-15 to 2025-12-31. The old module wrongly deletes her jsmith on 2025-05-02, and her waiting period runs from then. bob starts on 2026-01-01, and `plan --changeover 2026-01-01` opens jsmith for him with no note. Plain `compare` calls that same handover "reserved name reused". Should the wait run from the day that she ought to have been deleted?
2. **A changeover says nothing of a name that the old module gave away during a hold.** ann's jsmith is deleted on 2025-05-02, and she's on hold from 2025-06-01, with no end. bob gets it on 2026-01-01. With `--changeover 2026-02-01`, `plan` says "Nothing to change." and `compare` finds no differences. Only `compare` without the option shows it. Should `plan` warn?
3. **A returner can still get a former colleague's name, two days after deletion.** ann's jsmith and cy's jsmith2 are deleted in 2024. bob gets jsmith on 2025-01-01, and ann is put on hold on 2025-06-01. He's deleted on 2026-05-02 and returns on 2026-05-04. Her hold keeps him from his own name, so he gets cy's. This is the first open question in NOTES.md.
4. **Being due back doesn't save a name, even for a day.** ann's waiting period is over, and it's known on 2025-12-01 that she returns on 2026-01-02. bob starts on 2026-01-01 and gets her jsmith, and she gets jsmith2.
5. **A returner's changed name can hide a reuse.** ann leaves as Jo Brown, and returns after deletion as Jo Smith. The old module calls her jsmith, and the new rules jbrown. She's deleted again, and then put on hold. After the waiting period both systems give bob jsmith, so `compare` has no line for him, though he has her real name during her hold. This is the unreported reuse that README.md warns of.
6. **A second copy of an offer undoes a withdrawal that was written on the same day.** The offer and then its withdrawal are written and received on 2026-01-02, and the offer arrives again on 2026-01-05. The account is opened, with no warning.
7. **Two stray quotes silently swallow the notices between them.** If one row's name is `"Jo Smith` and a later row's is `Al Wu"`, that's valid CSV for one long name. jo became jwu, her suspension on the row between was ignored, and al got no account. Should a name with a line break be refused?

## 2027-01-08, second review, of a8eb2c8
I looked where the first review didn't, and found no wrong account, wrong day or lost data. There's one more slow case, and a small fault in `compare`'s table.

### What I tried
- 3,000 random files, about half with a changeover, each compared with variations of itself. `compare`'s table agreed with `--each-day`, and its totals with its rows. Its answers held when I dropped the notices received after `--until`, gave every row twice, reordered the days and columns, or moved all dates by up to 7,900 years. The longest waiting period changed only usernames in `decide`.
- Empty, repeated, misplaced and extreme options. Links, named pipes, odd file names, closed standard streams, a file replaced during a run, and eight runs at once.
- Ids that look like numbers or formulas, names with titles, suffixes and mixed scripts, and words such as `null` for a last day.
- The Go half missing or cut short, which exits with 2. Killing its process during a run gives a panic and exit 101, which README.md doesn't list, but no partial answer.
- A daily feed of 1.2 million notices (4 s in `compare`), 500 people with 1,000 shifts each (17 s), and 400,000 invented careers (136 s, which fits README.md's warning about the old module).

### Bug 1: `decide` takes minutes when a few namesakes have each been deleted many times
This takes casual staff with a record for each shift, and a retention that's shorter than the gaps between shifts. Here 100 of them work every third day for eight years, and then 2,000 people join. All compete for `user`:

    python3 - > tmp/shifts.csv <<'END'
    from datetime import date, timedelta
    *shifts, joins = [date(2018, 1, 1) + timedelta(3 * n) for n in range(1001)]
    print("received,written,person,record,kind,first,last,name")
    for n in range(100):
      for d in shifts: print(f"{d},{d},a{n},S{d},engagement,{d},{d},李明")
    for n in range(2000): print(f"{joins},{joins},b{n},E,engagement,{joins},,李明")
    END
    tmp/main decide tmp/shifts.csv --retention-days 0

It should take a few seconds, as it does if the 2,000 are all called Al Wu (2.3 s), or with the default retention (1.1 s). It took 171 s. Half as many shifts took 47 s, and a quarter 10 s. Unlike in the first review's case, only 100 names are waiting. README.md gives 3 seconds for 20,000 records of one person, and nobody here has more than 1,000.

### Bug 2, small: `compare` splits one run of days into identical lines

    received,written,person,record,kind,first,last,name
    2025-01-01,2025-01-01,jo,C1,engagement,2025-01-01,2025-01-31,Jo Smith
    2025-06-01,2025-06-01,jo,C2,engagement,2025-06-01,2025-06-30,Jo Smith
    2025-06-02,2025-06-02,jo,C3,engagement,2025-07-01,,Jo Smith

There should be one line, from 2025-06-01 onward. README.md promises "a line for each run of days", and NOTES.md says that only the end of a day is compared. It printed two, though no account, label or reason changes on 2025-07-01. Each further back-to-back contract adds another. The days and totals are right.

    jo      2025-06-01  2025-06-30  jsmith2 active  jsmith active  other username
    jo      2025-07-01  onward      jsmith2 active  jsmith active  other username

### For the owner to decide
These follow the written rules too, with the default periods. None gives a warning.

8. **One slip in a leaver's notice keeps their account active for ever, and `plan` turns it back on.** jo's E1 was written on 2026-06-01, with no end. The notice that ends it on 2027-01-05 arrives that day, but is dated 2026-01-05, so it's ignored as out of date. The old module closes her account, and `plan --changeover 2027-02-01` says `activate`. Ending E1 as `e1` does the like, and `compare` then calls the leaver "locked out". Should ignored notices be warned of?
9. **A suspension or hold with a mistyped person id does nothing.** jo is suspended as `Jo`, and stays active. Put on hold as `Jo`, she's deleted as usual. Both times `compare` says "No differences for 2 people." Should one for somebody with no engagement be warned of, as a mistyped withdrawal is?
10. **A renewal that reuses its record id locks somebody out of their current job.** jo's C1 runs from January to June 2026. On 2026-05-01, C1 is sent again for July to December. Her account is closed for May and June. Both systems do that, so `compare` finds no differences.
11. **`plan` doesn't mention an account that was deleted during its owner's hold.** jo is on hold from 2025-12-20, with no end, and works in January 2026. The old module deletes her account on 2026-05-02, and `plan --changeover 2026-06-01` says "Nothing to change." Plain `compare` does show it.
12. **Nothing reports a name that was given away during a hold that arrived late.** ann's jsmith is deleted on 2025-05-02. She's on hold from 2025-12-20, but that arrives on 2026-01-05, and bob got jsmith on 2026-01-01. He keeps it, and `compare` finds no differences.
13. **The new rules give out role names.** Sam Ales gets `sales`, and Rita Oot gets `root`. NOTES.md says so, and the owner has chosen to keep the proposals. Should there be a list of names to skip?
