// Why a Register answers as the notices and the decisions do.
part of reuse

spec fn Profile.has_true_names(self, runs: Runs) -> Bool {
  timeline.are_in_order(@names)
    and every day: Day {
      if rules.old_standing(runs.steps, @person, day) is not none {
        any had in @names { had.period.covers(day) }
      }
    }
    and every had in @names {
      every day: Day {
        if had.period.covers(day) or had.borders(day) {
          runs.has_name(@person, had.username, day) == had.period.covers(day)
        }
      }
    }
}

spec fn Profile.has_true_accounts(self, runs: Runs) -> Bool {
  every day: Day {
    (account_on(runs.decisions, @person, day) is not none)
      == any account in @accounts { account.period.covers(day) }
  }
    and every account in @accounts {
      account.period.last != notices.end_of_calendar and every day: Day {
        if account.period.covers(day) or account.borders(day) {
          (account_on(runs.decisions, @person, day)?.username == account.username)
            == account.period.covers(day)
        }
      }
    }
}

spec fn Profile.has_true_holds(self, runs: Runs) -> Bool {
  every day: Day {
    if rules.is_on_hold(runs.arrivals, @person, day) { @holds_end is some(end) and day <= end }
  }
}

spec fn Profile.agrees_with(self, runs: Runs) -> Bool {
  @has_true_names(runs) and @has_true_accounts(runs) and @has_true_holds(runs)
}

spec fn are_described(
  people: Map<Id, Frozen<Profile>>,
  owners: Map<Username, List<Frozen<Profile>>>,
  runs: Runs,
) -> Bool {
  every person, owner in people { owner.person == person and owner.has_true_names(runs) }
    and every _, listed in owners {
      every owner in listed { owner.agrees_with(runs) }
    }
}

spec fn lists(
  owners: Map<Username, List<Frozen<Profile>>>,
  username: Username,
  person: Id,
) -> Bool {
  owners.get(username) is some(listed) and any owner in listed { owner.person == person }
}

// The person is listed under every name that the old module ever gave them.
spec fn is_listed(owners: Map<Username, List<Frozen<Profile>>>, person: Id, runs: Runs) -> Bool {
  every username: Username {
    every day: Day {
      if runs.has_name(person, username, day) { lists(owners, username, person) }
    }
  }
}

// Nobody is taken off a list, and nobody but this owner is added.
spec fn adds_only(
  before: Map<Username, List<Frozen<Profile>>>,
  after: Map<Username, List<Frozen<Profile>>>,
  added: Frozen<Profile>,
) -> Bool {
  every username: Username {
    every person: Id {
      if lists(before, username, person) { lists(after, username, person) }
    }
  }
    and every username, listed in after {
      every owner in listed {
        identical(owner, added)
          or (before.get(username) is some(earlier)
            and any kept in earlier { identical(kept, owner) })
      }
    }
}

// Each person's list has only their own notices, and says what the whole list does about them.
spec fn are_grouped(grouped: Map<Id, List<Notice>>, arrivals: [Notice]) -> Bool {
  every person: Id {
    match grouped.get(person) {
      some(mine) => mine.all(notice => notice.person == person) and every record: Id {
        every day: Day {
          version_on(mine, person, record, day) == version_on(arrivals, person, record, day)
        }
      }
      none => every record: Id {
        every day: Day { version_on(arrivals, person, record, day) is none }
      }
    }
  }
}
