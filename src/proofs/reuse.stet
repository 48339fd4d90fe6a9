// Why a Register answers as the notices and the decisions do.
part of reuse

spec fn Register.describes(
  self,
  arrivals: [Notice],
  policy: Policy,
  decisions: [Decision],
) -> Bool {
  every owner: Id {
    every username: Username {
      every day: Day {
        @holds_for(owner, username, day)
            == rules.is_held_for(arrivals, decisions, owner, username, day)
          and @waits_after(owner, username, day)
            == rules.is_waiting_after(policy, decisions, owner, username, day)
      }
    }
  }
}

spec fn Register.holds_for(self, owner: Id, username: Username, day: Day) -> Bool {
  opened_before(@names, owner, username, day)
    and @arrivals.get(owner) is some(mine)
    and rules.is_on_hold(mine, owner, day)
}

spec fn Register.waits_after(self, owner: Id, username: Username, day: Day) -> Bool {
  any deleted: Day {
    deleted <= day <= deleted + @waiting_days and deleted_on(@names, owner, username, deleted)
  }
}

spec fn opened_before(
  names: Map<Username, NameHistory>,
  owner: Id,
  username: Username,
  day: Day,
) -> Bool {
  names.get(username) is some(history)
    and any opening in history.openings { opening.person == owner and opening.day < day }
}

spec fn deleted_on(
  names: Map<Username, NameHistory>,
  owner: Id,
  username: Username,
  day: Day,
) -> Bool {
  names.get(username) is some(history) and history.deletions.has(Event { person: owner, day })
}

spec fn has_every_owner(names: Map<Username, NameHistory>, decisions: [Decision]) -> Bool {
  every owner: Id {
    every username: Username {
      every day: Day {
        opened_before(names, owner, username, day)
          == rules.had_name_before(decisions, owner, username, day)
      }
    }
  }
}

spec fn has_every_deletion(names: Map<Username, NameHistory>, decisions: [Decision]) -> Bool {
  every owner: Id {
    every username: Username {
      every day: Day {
        deleted_on(names, owner, username, day)
          == rules.loses_name_on(decisions, owner, username, day)
      }
    }
  }
}

// These are the names that people have once all of their decisions have been made.
spec fn are_latest(usernames: Map<Id, Username>, decisions: [Decision]) -> Bool {
  every person: Id {
    every day: Int {
      if decisions.all(made => made.person != person or made.day <= day) {
        account_on(decisions, person, day)?.username == usernames.get(person)
      }
    }
  }
}

// Each person's list has only their own notices, and says what the whole list does about them.
spec fn are_grouped(grouped: Map<Id, List<Notice>>, arrivals: [Notice]) -> Bool {
  every person: Id {
    match grouped.get(person) {
      some(mine) => mine.all(notice => notice.person == person) and every record: Id {
        every day: Day {
          version_on(mine, person, record, day) == version_on(arrivals, person, record, day)
        }
      }
      none => every record: Id {
        every day: Day { version_on(arrivals, person, record, day) is none }
      }
    }
  }
}

// A decision comes after all of its person's earlier ones, and changes only their later days.
proof fn next_decision(decisions: [Decision], at: Size) {
  require at < decisions.size, rules.are_in_order(decisions)

  spec next = decisions[at]
  claim decisions[..at].all(made => made.person != next.person or made.day <= next.day - 1)
  claim every person: Id {
    every day: Int {
      account_on(decisions[..at + 1], person, day)
        == if person == next.person and next.day <= day {
          next.account
        } else {
          account_on(decisions[..at], person, day)
        }
    }
  }
}

// A decision can add its person to a name's owners, and takes nobody off.
proof fn next_owner(decisions: [Decision], at: Size) {
  require at < decisions.size, rules.are_in_order(decisions)

  spec next = decisions[at]
  claim every owner: Id {
    every username: Username {
      every day: Day {
        rules.had_name_before(decisions[..at + 1], owner, username, day)
          == (rules.had_name_before(decisions[..at], owner, username, day)
            or (owner == next.person and next.day < day and next.account?.username == username))
      }
    }
  }

  next_decision(decisions, at)
  prove account_on(decisions[..at + 1], next.person, next.day) == next.account
  prove every later: Int {
    if next.day <= later {
      account_on(decisions[..at], next.person, later)
        == account_on(decisions[..at + 1], next.person, next.day - 1)
    }
  } by {
    no_later_change(decisions[..at], next.person, next.day - 1, later)
  }
}

proof fn no_later_change(decisions: [Decision], person: Id, day: Int, later: Int) {
  require day <= later, decisions.all(made => made.person != person or made.day <= day)
  claim account_on(decisions, person, later) == account_on(decisions, person, day)
}
