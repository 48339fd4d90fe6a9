// Looks back over a finished run of the new rules, to say whether a name was reserved on some day.
part proofs/reuse

import ./accounts { Days, Policy }
import ./notices { Day, Id, Notice }
import ./old_module { Username }
import ./records { Records }
import ./replay { Decision }
import ./rules { account_on, version_on }

// Why a name couldn't be given out.
pub data Reservation { username: Username, former_owner: Id, reason: Reason }
pub type Reason = records_hold | still_owned | waiting_period

data Event { person: Id, day: Day }
data NameHistory { openings: List<Event> = [], deletions: List<Event> = [] }

pub type Register {
  waiting_days: Days,
  arrivals: Map<Id, List<Notice>>,
  names: Map<Username, NameHistory>,
}
  claim every person, mine in @arrivals { mine.all(notice => notice.person == person) }

pub fn Register.of(arrivals: [Notice], policy: Policy, decisions: [Decision]) -> Register {
  proved require rules.are_in_order(decisions)
  claim result.describes(arrivals, policy, decisions)

  Register {
    waiting_days: policy.waiting_days,
    arrivals: by_person(arrivals),
    names: name_histories(decisions),
  }
}

fn by_person(arrivals: [Notice]) -> Map<Id, List<Notice>> {
  claim are_grouped(result, arrivals)

  var grouped = Map<Id, List<Notice>>()
  for at, notice in arrivals {
    invariant are_grouped(grouped, arrivals[..at])

    grouped.get_or_insert(notice.person, []).push(notice)
  }

  grouped
}

fn name_histories(decisions: [Decision]) -> Map<Username, NameHistory> {
  proved require rules.are_in_order(decisions)
  claim has_every_owner(result, decisions) and has_every_deletion(result, decisions)

  var names = Map<Username, NameHistory>(), usernames = Map<Id, Username>()
  for at, made in decisions {
    invariant are_latest(usernames, decisions[..at])
    invariant has_every_owner(names, decisions[..at])
    invariant has_every_deletion(names, decisions[..at])

    proof next_decision(decisions, at)
    proof next_owner(decisions, at)
    prove account_on(decisions[..at], made.person, made.day - 1)?.username
      == usernames.get(made.person)

    event = Event { person: made.person, day: made.day }
    if made.account is some(account) {
      if usernames.get(made.person) != account.username {
        usernames[made.person] = account.username
        names.get_or_insert(account.username, NameHistory {}).openings.push(event)
      }
    } else {
      username = usernames.swap_remove(made.person) else panic("only an account can be deleted")
      names[username].deletions.push(event)
    }
  }

  names
}

// What kept the name from the applicant on that day. A hold counts whether or not its owner's
// account had been deleted.
pub fn Register.reservation(self, username: Username, applicant: Id, day: Day) -> Reservation? {
  claim match result {
    some(reserved) => reserved.username == username
      and reserved.former_owner != applicant
      and match reserved.reason {
        :records_hold => @holds_for(reserved.former_owner, username, day)
        :still_owned => false
        :waiting_period => @waits_after(reserved.former_owner, username, day)
      }
    none => every owner: Id {
      owner == applicant
        or not (@holds_for(owner, username, day) or @waits_after(owner, username, day))
    }
  }

  history = try @names.get(username)
  for opening in history.openings {
    if opening.person != applicant and opening.day < day and @was_held(opening.person, day) {
      return Reservation { username, former_owner: opening.person, reason: :records_hold }
    }
  }

  for deletion in history.deletions {
    if deletion.person != applicant and deletion.day <= day <= deletion.day + @waiting_days {
      return Reservation { username, former_owner: deletion.person, reason: :waiting_period }
    }
  }

  none
}

fn Register.was_held(self, person: Id, day: Day) -> Bool {
  claim result == rules.is_on_hold(@arrivals[person], person, day)

  var known = Records.new()
  for at, notice in @arrivals[person] {
    invariant every record: Id {
      known.latest.get(record) == version_on(@arrivals[person][..at], person, record, day)
    }

    if notice.received <= day { known.receive(notice) }
  }

  known.is_held(day)
}
