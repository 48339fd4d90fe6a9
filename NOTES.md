# Notes

## Open questions about the spec
None.

## Rules that must always hold
1. My account is active exactly when an engagement covers the day and no suspension applies.
2. If I come back while my account is retained, I get that account back, with its username.
3. My username is never given to someone else while I have it, during its waiting period, or while my records are on hold.
4. My account is never deleted while I'm engaged or due back, while my records are on hold, or before its retention is over.
5. An out-of-date notice that arrives late never undoes a newer one, such as a withdrawal.
6. The comparison lists every day on which the two systems treat an account differently, and no other day.
7. The report only says that somebody had a name if the old module really gave it to them.
8. Every withdrawal that cancels nothing is warned of, and no other.
9. The changeover never renames an account. If I have one on the eve, I keep it and its username until the new rules delete it.
10. From the changeover on, every rule here still holds, counting the names that the old module gave and deleted. The days before it are the old module's, faults and all.
11. The plan lists every account that changes on the day of the changeover, once, and no other.
12. If I come back after my account was deleted, my new account has my last username, unless rule 3 keeps it for somebody else, or somebody who had it after me gets it back that day.
13. Which username I get never changes the days on which my account is opened, suspended, closed or deleted.
14. No row of my file is silently read as part of another.
15. Every suspension or hold for somebody with no engagement is warned of, and no other.

## Other rules
- A day is judged by what was known then. A decision uses only the notices received by that day, so a late notice takes effect on the day it arrives.
- Retention and the waiting period are options, with defaults of 90 and 180 days. Both systems get the same ones.
- A late notice never shortens retention, and nor does a withdrawal. It starts on the day that the account was really closed, or after the person's last day if a late notice shows that they worked beyond that.
- A hold covers a person's account and every name that they have had, even if it arrives after the deletion. It protects them from the day it's received, even if its first day is still to come. A name that somebody else already has isn't taken back.
- Of two notices about one record that are written on one day, the later arrival wins.
- The old module's name proposals are used as they are. Every name with no Latin letters gets user, user2 and so on, "Smith, Jo" gets sjo, and nothing keeps back a name such as root.
- Each day is decided once, after all of its notices are in. Only an account's state at the end of a day is compared.
- An account is opened on the first day that an engagement covers, and not before. If a suspension applies, it's opened as suspended. An engagement that's already over when its notice arrives opens nothing.
- Proposals are for the name on an engagement that covers the account's first day. Of several, it's the one that was heard of first.
- An account keeps its username even if its owner's name changes.
- Somebody who returns after deletion gets a new account. Their last username is that of their most recently deleted account, whichever system gave it, however long ago, and even if their own name has changed. If they can't have it, they get the first free proposal, and not an earlier username. Their own waiting period or hold doesn't keep a name from them, and being due back doesn't reserve it.
- A last username can be given away once its waiting period is over. Rule 3 then protects its new owner, and the returner gets the first free proposal.
- A username that several returners want on the same day goes to whoever had it last.
- Of those who start on one day, returners get their last usernames first. Then returners who couldn't have theirs take proposals, and then newcomers do, each in the order that they were first heard of. On the day of a changeover, those last two groups take their turns together.
- Two accounts with the same username and status count as the same, even if one was deleted and opened again. The days on which it was missing are listed.
- Somebody has a name from the old module on a day if they have it at the end of that day. So their last day with it is the day before its deletion, and an account that's opened and deleted within one day makes nobody a former owner.
- A changeover also goes by the ends of days. So an account that the old module opened and deleted within one day reserves no name and is nobody's last, and one that it reopened and closed within a day has an unbroken run of retained days.
- If the old module deletes somebody's account and opens another on the same day, those are two accounts. The first one's name is reserved from that day, and its retained days don't count for the second.
- An inherited account that's retained on the eve counts as closed from the first day of that run of retained days. One that was wrongly left active or suspended is closed on the day of the changeover.
- `--each-day` puts a ' before a cell that a spreadsheet would run as a formula.
- A file with any bad notice is refused whole. Ids are compared exactly, and one record can't be given two kinds.
- The old module's faults are deliberate, since they are what's being compared. Don't mend them.
