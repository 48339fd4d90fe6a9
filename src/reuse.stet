// Looks back over both finished runs, to say whose name the old module gave away.
part proofs/reuse

import ./accounts { Days, Policy, Username }
import ./histories { History, are_histories_of }
import ./notices { Day, Id, Notice }
import ./records { Records }
import ./rules { Runs, account_on, version_on }
import ./timeline { Tenure }

// Why a name shouldn't have been given out.
pub data ReusedName { username: Username, former_owner: Id, reason: Reason }

pub table Reason | strength: Int {
  records_hold   | 3
  still_owned    | 2
  waiting_period | 1
}

// What's needed to judge a person as the former owner of any name that they've had.
data Profile {
  person: Id,
  names: List<Tenure>,     // from the old module
  accounts: List<Tenure>,  // under the new rules, whatever they're called there
  holds_end: Day?,         // no hold of theirs goes past this day. It's none if they never had one
}

pub type Register {
  waiting_days: Days,
  arrivals: Map<Id, List<Notice>>,
  profiles: Map<Id, Frozen<Profile>>,
  owners: Map<Username, List<Frozen<Profile>>>,  // everybody whom the old module ever gave the name
  pub readonly runs: ProofOnly<Runs>,            // what the other fields are proved to describe
}
  claim every person, mine in @arrivals { mine.all(notice => notice.person == person) }
  claim @waiting_days == @runs.policy.waiting_days and are_grouped(@arrivals, @runs.arrivals)
  claim are_described(@profiles, @owners, @runs)
  claim every person: Id { is_listed(@owners, person, @runs) }

pub fn Register.of(
  arrivals: [Notice],
  policy: Policy,
  histories: Map<Id, History>,
  runs: ProofOnly<Runs>,
) -> Register {
  proved require runs.arrivals == arrivals and runs.policy == policy
  proved require are_histories_of(histories, runs.steps, runs.decisions)
  claim identical(result.runs, runs)

  grouped = by_person(arrivals)
  var people = Map<Id, Frozen<Profile>>(), owners = Map<Username, List<Frozen<Profile>>>()
  for person, history in histories {
    invariant are_described(people, owners, runs)
    invariant every done: Id { _rest.has(done) or is_listed(owners, done, runs) }

    owner = Frozen.of(Profile {
      person,
      names: history.by_old(person).tenures(),
      accounts: history.by_new(person).tenures(),
      holds_end: end_of_holds(grouped[person]),
    })

    prove owner.has_true_names(runs)
    prove owner.has_true_accounts(runs)
    prove owner.has_true_holds(runs)
    list_under_names(edit owners, owner)
    people[person] = owner
  }

  Register { waiting_days: policy.waiting_days, arrivals: grouped, profiles: people, owners, runs }
}

fn list_under_names(edit owners: Map<Username, List<Frozen<Profile>>>, owner: Frozen<Profile>) {
  claim adds_only(old owners, owners, owner)
  claim every had in owner.names { lists(owners, had.username, owner.person) }

  for at, had in owner.names {
    invariant adds_only(old owners, owners, owner)
    invariant every done in owner.names[..at] { lists(owners, done.username, owner.person) }

    edit listed = owners.get_or_insert(had.username, [])
    if listed.last()?.person != owner.person { listed.push(owner) }
  }
}

fn by_person(arrivals: [Notice]) -> Map<Id, List<Notice>> {
  claim are_grouped(result, arrivals)

  var grouped = Map<Id, List<Notice>>()
  for at, notice in arrivals {
    invariant are_grouped(grouped, arrivals[..at])

    grouped.get_or_insert(notice.person, []).push(notice)
  }

  grouped
}

fn end_of_holds(mine: [Notice]) -> Day? {
  claim every notice in mine {
    if notice.content is :hold(period) {
      result is some(end) and (period.last else notices.end_of_calendar) <= end
    }
  }

  mine
    .filter_map(notice => {
      :hold(period) = notice.content else return none
      some(period.last else notices.end_of_calendar)
    })
    .max()
}

// The day on which the old module gave the person the username that they have on this one.
pub fn Register.day_given(self, person: Id, day: Day) -> Day {
  claim every username: Username {
    if @runs.has_name(person, username, day) { @runs.is_given_on(person, username, result, day) }
  }

  had = @profiles[person].names.first_where(had => had.period.covers(day))
    else panic("the old module gives them a username on that day")
  had.period.first
}

// The strongest reason not to give the applicant the name on that day. Of several former owners who
// have that reason, it's the one who had the name last.
pub fn Register.find_reuse(self, username: Username, applicant: Id, day: Day) -> ReusedName? {
  claim @runs.names_right_owner(result, applicant, username, day)

  owners = try @owners.get(username)
  var best: (Size, Reason, Day)? = none
  for at, owner in owners {
    invariant if best is some((found, reason, last)) {
      found < at
        and owners[found].person != applicant
        and @runs.is_last_day(owners[found].person, username, last, day)
        and @runs.reason_applies(reason, owners[found].person, last, day)
    }

    invariant every done in owners[..at] {
      done.person == applicant
        or @runs.has_nothing_above(done.person, username, day, best.map(it => (it.1, it.2)))
    }

    last = @last_day_with(owner, username, before: day) else continue
    reason = @reason(owner, last, day) else continue
    if owner.person == applicant { continue }
    if best is some((_, rival, rival_last))
        and (reason.strength, last) <= (rival.strength, rival_last) {
      continue
    }

    best = (at, reason, last)
  }

  (at, reason, _) = try best
  ReusedName { username, former_owner: owners[at].person, reason }
}

fn Register.last_day_with(self, owner: Profile, username: Username, before: Day) -> Day? {
  proved require owner.has_true_names(@runs)
  claim if result is some(last) {
    last < before and @runs.has_name(owner.person, username, last)
  }

  claim every day: Day {
    if day < before and @runs.has_name(owner.person, username, day) {
      result is some(last) and day <= last
    }
  }

  had = try owner.names.last_where(had => had.period.first < before and had.username == username)
  min(had.period.last else before, before - 1)
}

// The owner's strongest reason on the day, if they last had the name on the day `last`.
fn Register.reason(self, owner: Profile, last: Day, day: Day) -> Reason? {
  proved require last < day and owner.has_true_accounts(@runs) and owner.has_true_holds(@runs)
  claim if result is some(reason) { @runs.reason_applies(reason, owner.person, last, day) }
  claim every other: Reason {
    if @runs.reason_applies(other, owner.person, last, day) {
      result is some(reason) and rules.strength(other) <= rules.strength(reason)
    }
  }

  // Reading a person's records is slow, and most have no hold that could still be running.
  if owner.holds_end is some(end) and day <= end and @was_held(owner.person, day) {
    return :records_hold
  }

  account = try owner.accounts.first_where(account => account.period.covers(last))
  deleted = (account.period.last else return :still_owned) + 1
  prove account_on(@runs.decisions, owner.person, deleted)?.username != account.username
  if day < deleted {
    :still_owned
  } else if day <= deleted + @waiting_days {
    :waiting_period
  } else {
    none
  }
}

fn Register.was_held(self, person: Id, day: Day) -> Bool {
  claim result == rules.is_on_hold(@runs.arrivals, person, day)

  var known = Records.new()
  for at, notice in @arrivals[person] {
    invariant every record: Id {
      known.latest.get(record) == version_on(@arrivals[person][..at], person, record, day)
    }

    if notice.received <= day { known.receive(notice) }
  }

  known.is_held(day)
}
