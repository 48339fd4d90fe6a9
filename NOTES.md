# Notes

## Open questions about the spec
None.

## Rules that must always hold
1. My account is active exactly when an engagement covers the day and no suspension applies.
2. If I come back while my account is retained, I get that account back, with its username.
3. My username is never given to someone else while I have it, during its waiting period, or while my records are on hold.
4. My account is never deleted while I'm engaged or due back, while my records are on hold, or before its retention is over.
5. An out-of-date notice that arrives late never undoes a newer one, such as a withdrawal.
6. The comparison lists every day on which the two systems treat an account differently, and no other day.
7. The report only says that somebody had a name if the old module really gave it to them.
8. Every withdrawal that cancels nothing is warned of, and so is every suspension or hold for somebody with no engagement. No other notice is.
9. The changeover never renames an account. If I have one on the eve, I keep it and its username until the new rules delete it.
10. From the changeover on, every rule here still holds, counting the names that the old module gave and deleted. The days before it are the old module's, faults and all.
11. The plan lists every account that changes on the day of the changeover, once, and no other.
12. If I come back after my account was deleted, my new account has my last username, unless rule 3 keeps it for somebody else, or somebody who had it after me gets it back that day.
13. Which username I get never changes the days on which my account is opened, suspended, closed or deleted.
14. No row of my file is silently read as part of another.

## Other rules
- An account is opened on the first day that an engagement covers, and not before. If a suspension applies, it's opened as suspended. An engagement that's already over when its notice arrives opens nothing.
- A late notice never shortens retention, and nor does a withdrawal. It starts on the day that the account was really closed, or after the person's last day if a late notice shows that they worked beyond that.
- A hold covers a person's account and every name that they have had, even if it arrives after the deletion. It protects them from the day it's received, even if its first day is still to come.
- Proposals are for the name on an engagement that covers the account's first day, and a later change of name doesn't rename the account. Of several engagements, it's the one that was heard of first. The name's last word is taken as the surname, so "Smith, Jo" gets sjo.
- Only the end of a day counts, in deciding, in comparing and in a changeover. Each day is decided once, after all of its notices are in.
  - Somebody's last day with a name is the day before its deletion.
  - An account that the old module opens and deletes within a day makes nobody a former owner, reserves no name and is nobody's last.
  - One that it reopens and closes within a day has an unbroken run of retained days.
  - If it deletes somebody's account and opens another on the same day, those are two accounts. The first one's name is reserved from that day, and its retained days don't count for the second.
- In `compare`, two accounts with the same username and status count as the same, even if one was deleted and opened again. The days on which it was missing are listed.
- `--each-day` puts a ' before a cell that a spreadsheet would run as a formula.
- A file with any bad notice is refused whole. Ids are compared exactly, and one record can't be given two kinds.
