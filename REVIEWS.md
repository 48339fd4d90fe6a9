# Reviews

## 2027-01-08, of 3d51e47
I found no wrong answer, lost data or panic, and one case of needless slowness.

### What I tried
- 10,000 random files against a day-by-day model of both systems, written apart from the project's own. They had late, tied and withdrawn notices, holds, periods from 0 days, and 33,464 returns after deletion. Half had a changeover. `decide`, `plan`, `compare --each-day --until`, the warnings and the exit codes all agreed.
- Odd files: a byte order mark, CRLF, bare CR, blank lines, stray quotes, extra and repeated columns, repeated rows, two files joined, a file cut short, odd and 5 MB names, bad dates, and both ends of the calendar.
- `invent` piped into `compare`, a full disk, the program run through a link, 100,000 careers, and 20,000 records for one person.

### Bug: `decide` is quadratic when namesakes join while others' names are waiting
This takes a large employer whose names have no Latin letters, so that all compete for `user`. Here 30,000 work in the spring, and 30,000 others start in the autumn:

    awk 'BEGIN {
      print "received,written,person,record,kind,first,last,name"
      for (n = 0; n < 30000; n++) print "2026-01-01,2026-01-01,a" n ",E,engagement,2026-01-01,2026-03-31,李明"
      for (n = 0; n < 30000; n++) print "2026-09-01,2026-09-01,b" n ",E,engagement,2026-09-01,,李明"
    }' > tmp/seasons.csv
    tmp/main decide tmp/seasons.csv

It should take about a second, as the same dates do with varied Latin names (0.7 s). It took 46 s, and half as many people took 12 s. Steady turnover does it too: 100,000 such people, who start on random days over ten years and stay 120 to 400 days, took 94 s. README.md says that the new rules "only go through the names that are reserved", but doesn't list this among its quadratic cases. The old module's life cycle isn't run here. `compare` and `plan`, which do run it, took 106 s and 91 s on the half-size file.

### For the owner to decide
Each of these follows the written rules, but could hurt somebody. All have the default periods, and the people are all J. Smiths unless it says otherwise.

1. **A changeover can give away the name of somebody who worked until yesterday.** ann has C1 for January 2025, and E1 from 2025-01-15 to 2025-12-31. The old module wrongly deletes her jsmith on 2025-05-02, and her waiting period runs from then. bob starts on 2026-01-01, and `plan --changeover 2026-01-01` opens jsmith for him with no note. Plain `compare` calls that same handover "reserved name reused". Should the wait run from the day that she ought to have been deleted?
2. **A changeover says nothing of a name that the old module gave away during a hold.** ann's jsmith is deleted on 2025-05-02, and she's on hold from 2025-06-01, with no end. bob gets it on 2026-01-01. With `--changeover 2026-02-01`, `plan` says "Nothing to change." and `compare` finds no differences. Only `compare` without the option shows it. Should `plan` warn?
3. **A returner can still get a former colleague's name, two days after deletion.** ann's jsmith and cy's jsmith2 are deleted in 2024. bob gets jsmith on 2025-01-01, and ann is put on hold on 2025-06-01. He's deleted on 2026-05-02 and returns on 2026-05-04. Her hold keeps him from his own name, so he gets cy's. This is the first open question in NOTES.md.
4. **Being due back doesn't save a name, even for a day.** ann's waiting period is over, and it's known on 2025-12-01 that she returns on 2026-01-02. bob starts on 2026-01-01 and gets her jsmith, and she gets jsmith2.
5. **A returner's changed name can hide a reuse.** ann leaves as Jo Brown, and returns after deletion as Jo Smith. The old module calls her jsmith, and the new rules jbrown. She's deleted again, and then put on hold. After the waiting period both systems give bob jsmith, so `compare` has no line for him, though he has her real name during her hold. This is the unreported reuse that README.md warns of.
6. **A second copy of an offer undoes a withdrawal that was written on the same day.** The offer and then its withdrawal are written and received on 2026-01-02, and the offer arrives again on 2026-01-05. The account is opened, with no warning.
7. **Two stray quotes silently swallow the notices between them.** If one row's name is `"Jo Smith` and a later row's is `Al Wu"`, that's valid CSV for one long name. jo became jwu, her suspension on the row between was ignored, and al got no account. Should a name with a line break be refused?
