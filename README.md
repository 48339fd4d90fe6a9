# Joiners, Leavers and Returners

`joiners` helps an identity team to replace the Go module that opens, suspends and deletes its staff accounts. That *old module* acts on each notice from the staff office as it comes, so the end of an old contract can shut off the account of somebody who has since become an employee. The *new rules* keep the old module's proposals for usernames, but decide each account from all of its owner's dated records.

The command runs a file of notices through both systems. It lists the days on which they would treat an account differently, and the accounts to change on the day that you switch. It changes no real account.

## An example
Run these commands from the project's top folder. Building needs Go 1.23 or later and a C compiler. It writes the program as tmp/main, along with the folder tmp/main.foreign, which has to stay beside it.

    stet build

Save four notices in a file. Jo has the contract C1 until the end of March, and starts the permanent job E1 before it runs out. Di's job ends in February, during a suspension that runs on into March.

    cat > tmp/notices.csv <<'END'
    received,written,person,record,kind,first,last,name
    2026-01-02,2026-01-02,jo,C1,engagement,2026-01-05,2026-03-31,Jo Smith
    2026-03-09,2026-03-02,jo,E1,engagement,2026-03-16,,Jo Smith
    2026-01-02,2026-01-02,di,E1,engagement,2026-01-05,2026-02-27,Di Khan
    2026-02-16,2026-02-16,di,S1,suspension,2026-02-16,2026-03-13,
    END

`compare` shows where the two systems differ.

    tmp/main compare tmp/notices.csv

It prints a line for each run of days, and then counts the people with each kind of difference.

    PERSON  FROM        TO          OLD              NEW             DIFFERENCE  WHY
    di      2026-03-14  2026-05-28  dkhan active     dkhan retained  left open   old: S1 ended
    di      2026-05-29  onward      dkhan active     no account      left open   old: S1 ended
    jo      2026-04-01  2026-06-29  jsmith retained  jsmith active   locked out  old: C1 ended
    jo      2026-06-30  onward      no account       jsmith active   locked out  old: retention ran out

    Treated differently: 2 of 2 people
    1  locked out
    1  left open

The old module turns Di's account back on when her suspension ends, though she has left. The new rules keep it *retained*, which means closed but kept, and later delete it. The old module also closes Jo's account when her contract ends, and later deletes it, though she still works there.

Suppose that the new rules take over on May 1. `plan` says what has to change on that day.

    tmp/main plan tmp/notices.csv --changeover 2026-05-01

Di's account has to be closed, and Jo's has to be activated.

    ACTION    PERSON  BEFORE           AFTER           NOTE
    close     di      dkhan active     dkhan retained
    activate  jo      jsmith retained  jsmith active

    Accounts to change: 2

## Other commands
`decide` lists what the new rules do to each account, and when. `invent` makes up notices to try, and `compare` uses 14 invented careers, one of each kind, if you give it no file. With `--each-day`, it prints CSV with a row for each person and day.

    tmp/main decide tmp/notices.csv
    tmp/main compare tmp/notices.csv --each-day --until 2026-12-31
    tmp/main invent --careers 500 --seed 7 > tmp/invented.csv
    tmp/main compare tmp/invented.csv --retention-days 30 --waiting-days 365

`compare` exits with 0 if there are no differences, and with 1 if there are. The other commands exit with 0, and any of them exits with 2 for an error.

## Notices
Each notice states or withdraws one of a person's *records*. An *engagement* is a job or a contract, a *suspension* turns their account off for a time, and a *hold* keeps their account and usernames from being given up.

A file of notices is CSV, and its days can come in any order. Give `-` as the file to read standard input.

| Column | Meaning |
|-|-|
| received, written | When the notice arrived, and when the staff office wrote it |
| person, record | Ids, in ASCII with no spaces. To correct or end a record, send all of it again |
| kind | `engagement`, `suspension`, `hold`, or `withdrawal`, which cancels the record |
| first, last | The record's days, both included. Leave `last` empty if it has no end |
| name | The person's full name, on an engagement |

Of a record's notices, the one that was written last counts. Notices have no time of day, so **of two that are written on one day, the later arrival wins**, and those received on one day arrive in the file's order. So if an offer and its withdrawal are written on one day and the withdrawal arrives first, the account is opened. That's warned of, as below, unless the record has an older notice for the withdrawal to cancel.

`decide`, `compare` and `plan` warn of each withdrawal for which the whole file has no older engagement, suspension or hold with that person and record id. Older means written on an earlier day, or written on the same day and arriving earlier. They also warn of each suspension or hold notice whose person has no engagement notice anywhere in the file. A later or withdrawn engagement counts as one, and withdrawing the suspension or hold doesn't silence its warning. The warnings go to standard error, in the file's order:

    joiners: warning: line 3: the withdrawal of e1 for jo cancels nothing
    joiners: warning: line 4: the suspension S1 is for Jo, who has no engagement

They change no account, and neither standard output nor the exit code. `--until` hides none, and a refused file gives only its error.

## Accounts and usernames
An account is *active* when an engagement covers the day and no suspension applies, and *suspended* when both do. Otherwise it's retained for 90 days, or longer if its owner is due back or on hold, and then deleted. Its username is reserved for the 180 days after that, and during any hold. `--retention-days` and `--waiting-days` change those periods for both systems. A late notice takes effect on the day that it arrives. NOTES.md has the finer rules.

Somebody who comes back after deletion gets a new account with their *last username*. That's the name of their most recently deleted account, however long they were away, and even if their own name has changed. Their own waiting period or hold doesn't keep it from them.

**That name isn't reserved for them any longer than usual, even if they're due back, so they can lose it.** If somebody else has it by then, or it's waiting or on hold for somebody else, they get the first free proposal, and have no claim to an earlier username.

Of those who start on one day, returners get their last usernames first, and a name that several of them want goes to whoever had it last. Then the other returners take proposals, and then newcomers do, each in the order that they were first heard of.

## Reading a comparison
A line's run of days includes both of its ends. It goes on for as long as the person's OLD, NEW, DIFFERENCE and WHY all stay the same. `--each-day` lists an "onward" run up to `--until`, or else up to the last day on which either system changes any account.

| Difference | The old module's account | The new rules' account |
|-|-|-|
| locked out | anything but active | active |
| suspension missed | active | suspended |
| left open | active | retained, or none |
| account missing | none | suspended or retained |
| account left over | suspended or retained | none |
| off for another reason | suspended or retained | the other of those two |
| reserved name reused | has another name, which was reserved for a former owner on the day that it was given | the same status |
| other username | has another name, for any other reason | the same status |

A *former owner* is somebody else who had that name from the old module on an earlier day, since its names are the ones that people really had. They're judged by the new rules, on the day that the old module gave the name out. Their account is the one that the new rules gave them on their last day with that name, if any, whatever it's called there. A later account doesn't count.

| Reason, strongest first | On that day |
|-|-|
| jsmith was on hold for ann | They're on hold |
| jsmith still belonged to ann | Their account hasn't been deleted, whatever its status |
| jsmith was waiting after ann | Their account was deleted that day, or within the waiting period before it |

The report gives the strongest reason, and among equals the person who had the name last. A difference of status keeps its own label, with this reason after the old module's. **Nobody is named where both systems give the person the same username, so a reuse can go unreported there.**

## Taking over on a date
By themselves, the new rules start from no accounts. With `--changeover DATE`, the old module is in charge through the *eve*, the day before DATE, and its accounts at the end of each of those days are the real history. The new rules decide everybody on DATE, in the order that they were first heard of, from every notice received so far.
- Every account that exists on the eve is inherited, with its username.
- One that's retained counts as closed from the first day of that run of retained days. One that was wrongly left active or suspended is closed on DATE.
- A name whose account the old module deleted is reserved like any other.
- Somebody who is engaged on DATE, and whose account was deleted, gets a new one with their last username, if that's free for them. If it's free for several who want it, whoever had it last gets it. After that, the other returners and the newcomers take their turns together for the first free proposals.
- Somebody who comes back after DATE is like any other returner, even if their last username was the old module's.

`decide` then lists only the changes from DATE on. `compare` sets the old module, carrying on as if nothing had happened, against the changeover, so it lists no earlier day. In judging former owners, the new rules' accounts before DATE are the old module's.

`plan` needs the option. It lists each person whose account at the end of DATE differs from the eve's, or prints `Nothing to change.` if there is nobody. Its rows come in the order `close`, `suspend`, `activate`, `open` and `delete`, and then by person. A new account is `open` even if it's suspended, and one that goes is `delete` whatever its status was. NOTE gives the person's last username, if the new account has another.

## Limits
- No cell may have a line break (CR or LF), even in quotes, in the header or in an extra column. Such a file is refused, with the line where that row starts. Other quoting and CRLF line endings work.
- An out-of-date notice is ignored without a warning, even if its date was a slip. A mistyped record id makes another record, so check each `activate` in a plan.
- A renewal needs its own record id. An offer that's sent again undoes a withdrawal written on the same day.
- A changeover takes the old module's deletions and handovers as they happened, even during a hold or an engagement. Run `compare` without it first, to see those.
- A name that was given away before a late hold arrived isn't reported.
- Nothing keeps back a name such as root.

## What's proved
These rules are proved for every person and day, for any notices and policy, and whatever usernames Go proposes. A day is judged by the notices received by then. src/rules.stet states them, with the numbers that they have in NOTES.md.
1. An account is active exactly when an engagement covers the day and no suspension applies. It's suspended exactly when both do. Otherwise it's retained, or there's none.
2. Somebody who has an account keeps that same account and username until it's deleted, so a returning person gets a retained one back. A new one is opened only for somebody who is engaged and has none.
3. No two people have the same username on a day, and nobody is given one while it's waiting or on hold for somebody else who had it.
4. An account is deleted on the first day that it has been retained for the whole retention, every engagement has been over for that long, and every hold is over. It's never deleted sooner.
5. A notice affects only its own person's record, and never replaces one that was written later.
6. `compare` gives both systems the same notices and policy. It finds every day on which they give somebody a different status or username, and no other day, and says what each gives.
7. Where the old module gives somebody a username and the new rules don't give them that same one, `compare` names a former owner exactly when one had a reason on the day that the name was given out. That owner really had it from the old module. The reason is true and the strongest, and among equals the one named had the name last.
8. Every withdrawal that cancels nothing is found, and so is every suspension or hold for somebody with no engagement. Each is found once, in the file's order, and no other notice is. Turning those into warnings with line numbers is only tested.
9. Whoever has an account on the eve of a changeover keeps it and its username until the new rules delete it.
10. At the end of each day before a changeover, everybody has the username and status that the old module left them with, so `compare` lists none of those days. Rules 1 to 4 and 12 hold from the day of the changeover on.
11. The plan lists everybody whose username or status at the end of that day differs from the eve's, once, with what they had and what they get. It lists nobody else.
12. Somebody who comes back after deletion gets their last username. The only exceptions are that somebody else had it the day before, that it's waiting or on hold for somebody else, or that somebody who had it later gets it that day.

**The old module's accounts only count with `--changeover`, and only up to the eve.** Rules 3, 4 and 12 then count the names that it gave and deleted, and the days that it retained an account. Without the option, they count only the accounts that the new rules opened, so a name that somebody really had from the old module isn't protected. Rule 3 never takes a name back, even one that the old module gave out during somebody else's hold.

These are proved of one function each. Passing their answers along is only tested.
- `--until` keeps every day up to and including that one, and no later day.
- Without it, `--each-day` ends an "onward" run on the last day that either system changes an account.
- A difference's label fits the two statuses, as in the table above, and a plan's action fits its row.
- The name that's sent to Go for proposals is from an engagement that covers the day.

The proofs start from notices and options that have been read, and stop before printing. They're about runs that finish: they don't rule out a panic or an endless loop, and a run ends with an error if Go proposes no free name.

## What's only tested
- Runs finish, an account gets the first free name, and namesakes choose in turn. The tests compare these, day by day, with a slow model on generated notices.
- Slow models also check which name a returner gets if they can't have their last, the order of the plan, and its notes.
- Usernames never change an account's days, which is rule 13. Generated notices are decided with shared names and with different ones. The days themselves are proved, by rules 1, 2 and 4.
- No row is read as part of another, which is rule 14. A pair of quotes is tried between every two rows and columns of a small file.
- `compare` lists no day twice, keeps its list in order, and gives the old module's reason for each difference.
- It joins a person's days into as few lines as it can. The table is checked against `--each-day`, on generated notices.
- Full names with the same first proposal get the same later ones, which the search for the first free name relies on.
- `decide` is about as fast for namesakes as for people whose names all differ. test/namesakes.py, which needs Python 3.9 or later, times both.
- Only tests cover reading the options and their defaults, reading CSV, handing those to the proved code, and printing.
- The same goes for the invented careers, the Go module, and passing values to and from it.

## What's checked at run time
- Notices are in order of arrival when they're decided.
- Each username that Go returns has the right form, and its steps are in order.
- Before a changeover, the old module only has accounts for people who have been heard of, and never gives out a name that somebody has.

## Speed
15,000 invented careers take about half a second to compare, and 100,000, which share 480 names, take about 10 seconds.

All names with no Latin letters compete for `user`, but the new rules take about as long for namesakes as for anybody else. `decide` takes about a second for 30,000 who start while another 30,000's names are waiting, and 2 seconds for 100 who are each deleted 1,000 times. Its time does grow with the square of one person's records, and 20,000 of those take about 3 seconds.

The old module tries every earlier namesake's username for each new account, so its time grows with the square of the number who compete for one. 15,000 who start together take about 17 seconds in `compare`, and the two files above take about a minute or more. Looking for former owners grows with the square of the number who have had one name, and 15,000 in turn take 2 to 4 seconds.

With a changeover, `decide` and `plan` run the old module too, up to the eve. So many namesakes slow them as well, and those 100,000 careers take them 6 to 9 seconds, where `decide` otherwise takes 3 or 4.

## Working on it
Check a change with `stet prove --thorough`, and then `stet test --thorough --scripts`.
- The old module is in oldaccounts/. Its faults are what's being compared, so don't mend them.
- src/notice_file.stet reads the notices, and src/replay.stet takes them through the new rules a day at a time. src/directory.stet decides each account, and src/usernames.stet names it.
- src/comparison.stet and src/plan.stet work from those decisions, and src/report.stet prints the results.
- src/proofs/ has the terms and lemmas of the proofs, and src/end_to_end/ tests the whole command.
