// Looks back over a finished run of the new rules, to say whether a name was reserved on some day.
import ./accounts { Days, Policy }
import ./notices { Day, Id, Notice }
import ./old_module { Username }
import ./records { Records }
import ./replay { Decision }

// Why a name couldn't be given out.
pub data Reservation { username: Username, former_owner: Id, reason: Reason }
pub type Reason = waiting_period | records_hold

data Event { person: Id, day: Day }
data NameHistory { openings: List<Event> = [], deletions: List<Event> = [] }

pub type Register {
  waiting_days: Days,
  arrivals: Map<Id, List<Notice>>,
  names: Map<Username, NameHistory>,
}

pub fn Register.of(arrivals: [Notice], policy: Policy, decisions: [Decision]) -> Register {
  Register {
    waiting_days: policy.waiting_days,
    arrivals: arrivals.group_by(notice => notice.person),
    names: name_histories(decisions),
  }
}

fn name_histories(decisions: [Decision]) -> Map<Username, NameHistory> {
  var names = Map<Username, NameHistory>(), usernames = Map<Id, Username>()
  for made in decisions {
    event = Event { person: made.person, day: made.day }
    if made.account is some(account) {
      if usernames.get(made.person) != account.username {
        usernames[made.person] = account.username
        names.get_or_insert(account.username, NameHistory {}).openings.push(event)
      }
    } else {
      username = usernames.swap_remove(made.person) else panic("only an account can be deleted")
      names[username].deletions.push(event)
    }
  }

  names
}

// What kept the name from the applicant on that day. A hold counts whether or not its owner's
// account had been deleted.
pub fn Register.reservation(self, username: Username, applicant: Id, day: Day) -> Reservation? {
  history = try @names.get(username)
  for opening in history.openings {
    if opening.person != applicant and opening.day < day and @was_held(opening.person, day) {
      return Reservation { username, former_owner: opening.person, reason: :records_hold }
    }
  }

  for deletion in history.deletions {
    if deletion.person != applicant and deletion.day <= day <= deletion.day + @waiting_days {
      return Reservation { username, former_owner: deletion.person, reason: :waiting_period }
    }
  }

  none
}

fn Register.was_held(self, person: Id, day: Day) -> Bool {
  var known = Records.new()
  for notice in @arrivals[person] {
    if notice.received <= day { known.receive(notice) }
  }

  known.is_held(day)
}
