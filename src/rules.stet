// The rules of NOTES.md, in terms of the notices that come in and the decisions that go out.
// `replay.decide`, `comparison.compare`, `plan.draw_up` and `strays.find` are proved to keep them.
// None of this runs, and it reads the dates for itself, so that it shares no slip with the code.
// The terms that several rules share come first. Rules 13 and 14 are only tested.
import ./accounts { Policy, Standing, Username }
import ./comparison { Difference }
import ./directory { Account }
import ./notices { Day, Id, Notice, Period }
import ./old_module { Step }
import ./plan
import ./records { Version }
import ./replay { Decision }
import ./reuse { Reason, ReusedName }

// What one of a person's records says, going by the notices that were received by the day.
pub spec fn version_on(arrivals: [Notice], person: Id, record: Id, day: Int) -> Version? {
  last = arrivals.last() else return none
  before = version_on(arrivals[..arrivals.size - 1], person, record, day)
  if last.person == person and last.record == record and last.received <= day {
    records.version_after(before, last)
  } else {
    before
  }
}

spec fn includes(period: Period, day: Int) -> Bool {
  period.first <= day and if period.last is some(last) { day <= last }
}

pub spec fn is_engaged(arrivals: [Notice], person: Id, day: Day) -> Bool {
  any record: Id {
    version_on(arrivals, person, record, day) is some(version)
      and version.content is :engagement(period, _)
      and includes(period, day)
  }
}

pub spec fn is_suspended(arrivals: [Notice], person: Id, day: Day) -> Bool {
  any record: Id {
    version_on(arrivals, person, record, day) is some(version)
      and version.content is :suspension(period)
      and includes(period, day)
  }
}

spec fn has_ended_before(period: Period, day: Int) -> Bool {
  period.last is some(last) and last < day
}

// An engagement that's known on the day runs to `from` or beyond.
pub spec fn is_needed_from(arrivals: [Notice], person: Id, day: Day, from: Int) -> Bool {
  any record: Id {
    version_on(arrivals, person, record, day) is some(version)
      and version.content is :engagement(period, _)
      and not has_ended_before(period, from)
  }
}

// A hold counts from the day that it's received, even if it hasn't begun.
pub spec fn is_on_hold(arrivals: [Notice], person: Id, day: Day) -> Bool {
  any record: Id {
    version_on(arrivals, person, record, day) is some(version)
      and version.content is :hold(period)
      and not has_ended_before(period, day)
  }
}

// The account that a person has at the end of the day.
pub spec fn account_on(decisions: [Decision], person: Id, day: Int) -> Account? {
  last = decisions.last() else return none
  if last.person == person and last.day <= day { return last.account }
  account_on(decisions[..decisions.size - 1], person, day)
}

pub proof fn undecided_day(decisions: [Decision], person: Id, day: Day) {
  require every made in decisions { made.person != person or made.day != day }
  claim account_on(decisions, person, day) == account_on(decisions, person, day - 1)
}

// Decisions come in order of day, with at most one for a person on a day.
pub spec fn are_in_order(decisions: [Decision]) -> Bool {
  every at, made in decisions {
    every earlier in 0..at {
      decisions[earlier].day < made.day
        or (decisions[earlier].day == made.day and decisions[earlier].person != made.person)
    }
  }
}

// What each system gives a person at the end of the day.
pub spec fn old_standing(steps: [Step], person: Id, day: Day) -> Standing? {
  claim result is none or any step in steps {
    step.person == person and step.day <= day and step.standing == result
  }

  last = steps.last() else return none
  if last.person == person and last.day <= day { return last.standing }
  old_standing(steps[..steps.size - 1], person, day)
}

pub spec fn new_standing(decisions: [Decision], person: Id, day: Int) -> Standing? {
  account = account_on(decisions, person, day) else return none
  Standing { username: account.username, status: account.status }
}

// Rule 1. An account is active exactly when an engagement covers the day and no suspension applies.
// It's suspended exactly when both do, and otherwise it's retained, or there's none.
pub spec fn has_right_status(
  arrivals: [Notice],
  decisions: [Decision],
  person: Id,
  day: Day,
) -> Bool {
  match account_on(decisions, person, day)?.status {
    some(:active) => is_engaged(arrivals, person, day) and not is_suspended(arrivals, person, day)
    some(:suspended) => is_engaged(arrivals, person, day) and is_suspended(arrivals, person, day)
    some(:retained) | none => not is_engaged(arrivals, person, day)
  }
}

// Rule 2. Somebody who had an account yesterday has that same one today, unless it's deleted, which
// it isn't if they're engaged. A new one is only opened for somebody who is engaged and has none.
pub spec fn keeps_account(arrivals: [Notice], decisions: [Decision], person: Id, day: Day) -> Bool {
  match (account_on(decisions, person, day - 1), account_on(decisions, person, day)) {
    (some(before), some(now)) => now.username == before.username and now.opened == before.opened
    (some(_), none) => not is_engaged(arrivals, person, day)
    (none, some(now)) => now.opened == day and is_engaged(arrivals, person, day)
    (none, none) => true
  }
}

// Rule 3, first part. No two people have the same username on the same day.
pub spec fn has_own_username(decisions: [Decision], person: Id, day: Day) -> Bool {
  if account_on(decisions, person, day) is some(account) {
    every other: Id {
      other == person or account_on(decisions, other, day)?.username != account.username
    }
  }
}

// Rule 3, second part. If somebody else ever had a new account's username, then the day of their
// deletion and the whole waiting period have passed since, and they aren't on hold.
pub spec fn gets_free_username(
  arrivals: [Notice],
  policy: Policy,
  decisions: [Decision],
  person: Id,
  day: Day,
) -> Bool {
  if account_on(decisions, person, day - 1) is none
      and account_on(decisions, person, day) is some(account) {
    every other: Id {
      every earlier: Day {
        if other != person
            and earlier < day
            and account_on(decisions, other, earlier)?.username == account.username {
          earlier + 1 + policy.waiting_days < day and not is_on_hold(arrivals, other, day)
        }
      }
    }
  }
}

// Rule 4. An account is deleted on the first day that it has been retained for the whole retention,
// no engagement reaches into that time or beyond, and its owner isn't on hold. It's never sooner.
pub spec fn is_deleted_on_time(
  arrivals: [Notice],
  policy: Policy,
  decisions: [Decision],
  person: Id,
  day: Day,
) -> Bool {
  from = day - policy.retention_days
  if account_on(decisions, person, day - 1) is not none {
    (account_on(decisions, person, day) is none)
      == (is_retained_between(decisions, person, from, day)
        and not is_needed_from(arrivals, person, day, from)
        and not is_on_hold(arrivals, person, day))
  }
}

// It has to be one account, since the old module can replace one with another within a day.
pub spec fn is_retained_between(decisions: [Decision], person: Id, from: Int, end: Int) -> Bool {
  every day in from..end {
    account_on(decisions, person, day) is some(account)
      and account.status == :retained
      and account_on(decisions, person, end - 1)?.username == account.username
  }
}

// Rule 5. What counts is a notice about that very record, and none that has come was written later.
pub proof fn newest_notice_counts(arrivals: [Notice], person: Id, record: Id, day: Day) {
  claim if version_on(arrivals, person, record, day) is some(version) {
    any notice in arrivals {
      notice.person == person
        and notice.record == record
        and notice.received <= day
        and notice.written == version.written
        and notice.content == version.content
    }
  }

  claim every notice in arrivals {
    if notice.person == person and notice.record == record and notice.received <= day {
      version_on(arrivals, person, record, day) is some(version)
        and notice.written <= version.written
    }
  }
}

// Rule 6, first part. Every day on which the two treat somebody differently is listed for them.
pub spec fn lists_every_difference(
  listed: [Difference],
  steps: [Step],
  decisions: [Decision],
) -> Bool {
  every person: Id {
    every day: Day {
      if old_standing(steps, person, day) != new_standing(decisions, person, day) {
        any found in listed { found.person == person and includes(found.period, day) }
      }
    }
  }
}

// Rule 6, second part. On each day that's listed, the two give that person the two different things
// that are listed.
pub spec fn is_real(found: Difference, steps: [Step], decisions: [Decision]) -> Bool {
  found.by_old != found.by_new and every day: Day {
    if includes(found.period, day) {
      found.by_old == old_standing(steps, found.person, day)
        and found.by_new == new_standing(decisions, found.person, day)
    }
  }
}

// Rule 7. A difference only says that somebody had a name if the old module gave it to them, and
// did so before the difference began.
pub spec fn names_real_owner(found: Difference, steps: [Step]) -> Bool {
  if found.reused is some(reused) {
    reused.former_owner != found.person
      and found.by_old?.username == reused.username
      and any step in steps {
        step.person == reused.former_owner
          and step.standing?.username == reused.username
          and step.day < found.period.first
      }
  }
}

// All that a reused name is judged by.
pub spec data Runs {
  arrivals: List<Notice>,
  policy: Policy,
  steps: List<Step>,
  decisions: List<Decision>,
}

// Names are the old module's, since those are the ones that people really had.
pub spec fn Runs.has_name(self, person: Id, username: Username, day: Day) -> Bool {
  old_standing(@steps, person, day)?.username == username
}

// The person got the name on the day `given`, and has had it ever since.
pub spec fn Runs.is_given_on(self, person: Id, username: Username, given: Day, day: Day) -> Bool {
  given <= day and every other: Day {
    if given - 1 <= other <= day { @has_name(person, username, other) == (given <= other) }
  }
}

// Of the days before `day`, this is the last on which the owner had the name.
pub spec fn Runs.is_last_day(self, owner: Id, username: Username, last: Day, day: Day) -> Bool {
  last < day and @has_name(owner, username, last) and every later: Day {
    if last < later < day { not @has_name(owner, username, later) }
  }
}

// The new rules give the owner an account on the first day, and don't delete it before `end`.
// Another username means another account, as neither system renames one.
pub spec fn Runs.has_account_between(self, owner: Id, first: Day, end: Int) -> Bool {
  every day: Day {
    if first <= day < end {
      account_on(@decisions, owner, day) is some(account)
        and account_on(@decisions, owner, first)?.username == account.username
    }
  }
}

// The reason is true on the day, of the owner and the account that they had on the day `last`.
pub spec fn Runs.reason_applies(self, reason: Reason, owner: Id, last: Day, day: Day) -> Bool {
  match reason {
    :records_hold => is_on_hold(@arrivals, owner, day)
    :still_owned => @has_account_between(owner, last, day + 1)
    :waiting_period => any deleted: Day {
      last < deleted <= day <= deleted + @policy.waiting_days
        and @has_account_between(owner, last, deleted)
        and account_on(@decisions, owner, deleted)?.username
          != account_on(@decisions, owner, last)?.username
    }
  }
}

pub spec fn strength(reason: Reason) -> Int {
  match reason {
    :records_hold => 3
    :still_owned => 2
    :waiting_period => 1
  }
}

// No true reason of the owner's is stronger than this one, or as strong and from a later last day.
// If there's no reason to compare with, they have none.
pub spec fn Runs.has_nothing_above(
  self,
  owner: Id,
  username: Username,
  day: Day,
  best: (Reason, Day)?,
) -> Bool {
  every last: Day {
    every reason: Reason {
      if @is_last_day(owner, username, last, day) and @reason_applies(reason, owner, last, day) {
        best is some((best_reason, best_last))
          and (strength(reason) < strength(best_reason)
            or (reason == best_reason and last <= best_last))
      }
    }
  }
}

// A former owner is named exactly if one has a reason on the day. It's the strongest reason, and of
// those who have it, the one who had the name last.
pub spec fn Runs.names_right_owner(
  self,
  named: ReusedName?,
  person: Id,
  username: Username,
  day: Day,
) -> Bool {
  match named {
    some(reused) => reused.username == username
      and reused.former_owner != person
      and any last: Day {
        @is_last_day(reused.former_owner, username, last, day)
          and @reason_applies(reused.reason, reused.former_owner, last, day)
          and every other: Id {
            other == person or @has_nothing_above(other, username, day, (reused.reason, last))
          }
      }
    none => every other: Id {
      other == person or @has_nothing_above(other, username, day, none)
    }
  }
}

// A name is judged on the day that the old module gave it, unless the new rules give the same one.
pub spec fn Runs.explains_name(self, found: Difference) -> Bool {
  if found.by_old is some(has) and found.by_new?.username != has.username {
    any given: Day {
      @is_given_on(found.person, has.username, given, found.period.first)
        and @names_right_owner(found.reused, found.person, has.username, given)
    }
  } else {
    found.reused is none
  }
}

pub proof fn owner_is_real(runs: Runs, found: Difference) {
  require runs.explains_name(found)
  claim names_real_owner(found, runs.steps)
}

// Rule 8 says which notices are warned of. `listed` is in the file's order.
pub spec fn needs_warning(listed: [Notice], at: Int) -> Bool {
  cancels_nothing(listed, at) or is_for_stranger(listed, at)
}

// The notice is a suspension or a hold, and the whole file has no engagement for that person.
spec fn is_for_stranger(listed: [Notice], at: Int) -> Bool {
  listed[at].content is :suspension(_) | :hold(_) and not any notice in listed {
    notice.content is :engagement(_, _) and notice.person == listed[at].person
  }
}

// The notice is a withdrawal, and the whole file has no older engagement, suspension or hold with
// that person and record id.
pub spec fn cancels_nothing(listed: [Notice], at: Int) -> Bool {
  listed[at].content is :withdrawal and not any other, notice in listed {
    notice.content is :engagement(_, _) | :suspension(_) | :hold(_)
      and notice.person == listed[at].person
      and notice.record == listed[at].record
      and is_older(listed, other, at)
  }
}

// Notices that are received on one day arrive in the file's order.
pub spec fn is_older(listed: [Notice], at: Int, than: Int) -> Bool {
  (one, other) = (listed[at], listed[than])
  arrives_first = one.received < other.received or (one.received == other.received and at < than)
  one.written < other.written or (one.written == other.written and arrives_first)
}

// Rule 9. Whoever had a username on the eve still has it, unless their account has been deleted.
pub spec fn is_never_renamed(
  steps: [Step],
  decisions: [Decision],
  person: Id,
  eve: Day,
  day: Day,
) -> Bool {
  if old_standing(steps, person, eve) is some(had) {
    account_on(decisions, person, day)?.username == had.username or any deleted: Day {
      eve < deleted <= day and account_on(decisions, person, deleted) is none
    }
  }
}

// Rule 10. Until the changeover, every account is the old module's. The other rules look back over
// those days as over any others.
pub spec fn follows_until(changeover_day: Day, steps: [Step], decisions: [Decision]) -> Bool {
  every person: Id {
    every day: Day {
      if day < changeover_day {
        new_standing(decisions, person, day) == old_standing(steps, person, day)
      }
    }
  }
}

// Rule 11. Somebody whose account differs from the eve's is listed once, with what they had and
// what they get, and nobody else is listed.
pub spec fn lists_each_change(items: [plan.Item], decisions: [Decision], day: Day) -> Bool {
  every person: Id {
    items.count(item => item.person == person)
      == Int(new_standing(decisions, person, day - 1) != new_standing(decisions, person, day))
  }
    and every item in items {
      item.before == new_standing(decisions, item.person, day - 1)
        and item.after == new_standing(decisions, item.person, day)
    }
}

// Rule 12, for everybody from the first day on.
pub spec fn gives_names_back(
  arrivals: [Notice],
  policy: Policy,
  decisions: [Decision],
  changeover_day: Day,
) -> Bool {
  opaque

  every person: Id {
    every day: Day {
      day < changeover_day or gets_last_username(arrivals, policy, decisions, person, day)
    }
  }
}

// A new account has the username that its owner had on their last day with an account,
// unless that's kept for somebody else.
pub spec fn gets_last_username(
  arrivals: [Notice],
  policy: Policy,
  decisions: [Decision],
  person: Id,
  day: Day,
) -> Bool {
  if account_on(decisions, person, day - 1) is none
      and account_on(decisions, person, day) is some(account) {
    every last: Int {
      if last < day
          and account_on(decisions, person, last) is some(had)
          and every away in last + 1..day { account_on(decisions, person, away) is none } {
        account.username == had.username or any other: Id {
          other != person
            and is_kept_for(arrivals, policy, decisions, other, had.username, last, day)
        }
      }
    }
  }
}

// The owner had the name on an earlier day. Either rule 3 still keeps it for them, or they had it
// as late as the day `last`, and have it again today.
pub spec fn is_kept_for(
  arrivals: [Notice],
  policy: Policy,
  decisions: [Decision],
  owner: Id,
  username: Username,
  last: Int,
  day: Day,
) -> Bool {
  any earlier: Int {
    earlier < day
      and account_on(decisions, owner, earlier)?.username == username
      and (day <= earlier + 1 + policy.waiting_days
        or is_on_hold(arrivals, owner, day)
        or (last <= earlier and account_on(decisions, owner, day)?.username == username))
  }
}
