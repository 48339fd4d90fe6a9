// Why `decide` keeps the rules: what's true of a Replay between any two of its steps.
part of replay

spec fn Replay.is_sound(self) -> Bool {
  @mirrors_history()
    and @keeps_the_past()
    and @looks_only_ahead()
    and @knows_since_when()
    and @is_right_until_reviewed()
    and @remembers_owners()
    and @has_unique_names()
    and @gave_only_free_names()
}

spec fn Replay.last_heard(self) -> Int { @heard.last()?.received else notices.start_of_calendar }

spec fn Replay.last_decided(self) -> Int {
  if @decisions.last() is some(last) { last.day } else { notices.start_of_calendar - 1 }
}

// The directory holds just what the notices and the decisions so far add up to.
spec fn Replay.mirrors_history(self) -> Bool {
  every person: Id {
    every day: Int {
      (day < @last_decided()
          or account_on(@decisions, person, day) == @directory.accounts.get(person))
        and every record: Id {
          day < @last_heard()
            or version_on(@heard, person, record, day) == @directory.version_of(person, record)
        }
    }
  }
}

spec fn Replay.keeps_the_past(self) -> Bool {
  rules.follows_until(@first_day, @inherited, @decisions)
}

// No appointment is in the past, or on a day that has already been decided for its person.
spec fn Replay.looks_only_ahead(self) -> Bool {
  every person: Id {
    every day: Day {
      if @agenda.has(person, day) {
        @last_heard() <= day
          and @first_day <= day
          and @last_decided() <= day
          and @directory.people.has(person)
          and account_on(@decisions, person, day - 1) == @directory.accounts.get(person)
          and every made in @decisions { made.person != person or made.day < day }
      }
    }
  } and rules.are_in_order(@decisions)
}

spec fn stands_as(found: Account?, account: Account) -> Bool {
  found is some(had) and had.username == account.username and had.status == account.status
}

// Each account has had its status ever since the day that it says, and no longer.
spec fn Replay.knows_since_when(self) -> Bool {
  every person, account in @directory.accounts {
    account.since <= @last_decided()
      and not stands_as(account_on(@decisions, person, account.since - 1), account)
      and every day: Int {
        day < account.since or stands_as(account_on(@decisions, person, day), account)
      }
  }
}

spec fn Replay.is_right(self, person: Id, day: Day) -> Bool {
  rules.has_right_status(@heard, @decisions, person, day)
    and rules.keeps_account(@heard, @decisions, person, day)
    and rules.is_deleted_on_time(@heard, @directory.policy, @decisions, person, day)
}

// If no more notices came, each person's account would be right up to their next appointment.
spec fn Replay.is_right_until_reviewed(self) -> Bool {
  every person: Id {
    every day: Day {
      day < @first_day
        or @is_right(person, day)
        or any due: Day { due <= day and @agenda.has(person, due) }
    }
  }
}

// The directory knows of everybody who has ever had a name.
spec fn Replay.remembers_owners(self) -> Bool {
  every person: Id {
    every day: Day {
      if account_on(@decisions, person, day) is some(account) {
        @directory.remembers(person, account.username, day)
      }
    }
  }
}

spec fn Replay.has_unique_names(self) -> Bool {
  every person: Id {
    every day: Day {
      day < @first_day or rules.has_own_username(@decisions, person, day)
    }
  }
}

spec fn Replay.gave_only_free_names(self) -> Bool {
  every person: Id {
    every day: Day {
      day < @first_day
        or rules.gets_free_username(@heard, @directory.policy, @decisions, person, day)
    }
  }
}

// Every earlier day is finished, and this one isn't begun.
spec fn Replay.is_ready_for(self, day: Int) -> Bool {
  @last_heard() <= day and @last_decided() < day and every person: Id {
    every due: Day {
      if @agenda.has(person, due) { day <= due }
    }
  }
}

proof fn one_more_notice(heard: [Notice], notice: Notice) {
  claim every person: Id {
    every record: Id {
      every day: Int {
        version_on(heard + [notice], person, record, day)
          == if person == notice.person and record == notice.record and notice.received <= day {
            some(records.version_after(version_on(heard, person, record, day), notice))
          } else {
            version_on(heard, person, record, day)
          }
      }
    }
  }
}

proof fn one_more_decision(decisions: [Decision], made: Decision) {
  claim every person: Id {
    every day: Int {
      account_on(decisions + [made], person, day)
        == if person == made.person and made.day <= day {
          made.account
        } else {
          account_on(decisions, person, day)
        }
    }
  }
}

// A person's Records answer as the notices do.
proof fn records_agree(replay: Replay, person: Id, day: Day) {
  require replay.mirrors_history(), replay.last_heard() <= day, replay.directory.people.has(person)

  spec known = replay.directory.people[person]
  spec from = day - replay.directory.policy.retention_days
  claim known.is_engaged(day) == rules.is_engaged(replay.heard, person, day)
  claim known.is_suspended(day) == rules.is_suspended(replay.heard, person, day)
  claim known.every_engagement_ended_before(from)
    == not rules.is_needed_from(replay.heard, person, day, from)
  claim known.every_hold_ended_before(day) == not rules.is_on_hold(replay.heard, person, day)

  prove every record: Id {
    known.latest.get(record) == version_on(replay.heard, person, record, day)
  }
}

// An account's `since` says whether it has been retained for the whole retention. `decisions` may
// be the replay's, or have one more that's made on the day.
proof fn retained_run(replay: Replay, decisions: [Decision], person: Id, day: Day) {
  require replay.knows_since_when()
  require replay.directory.accounts.get(person) is some(has) and has.since < day
  require every earlier: Int {
    day <= earlier
      or account_on(decisions, person, earlier) == account_on(replay.decisions, person, earlier)
  }

  spec account = replay.directory.accounts[person]
  spec from = day - replay.directory.policy.retention_days
  claim rules.is_retained_between(decisions, person, from, day)
    == (from == day or (account.status == :retained and account.since <= from))

  // If it was closed too recently, the day before that shows it.
  prove not stands_as(account_on(decisions, person, account.since - 1), account)
}

// A name that the directory releases is one that the notices and decisions say is free.
proof fn name_was_free(replay: Replay, person: Id, username: Username, day: Day) {
  require replay.mirrors_history(), replay.remembers_owners(), replay.last_heard() <= day
  require replay.directory.is_released(username, person, day)
  require every _, account in replay.directory.accounts { account.username != username }
  claim every other: Id {
    every earlier: Day {
      if other != person and account_on(replay.decisions, other, earlier)?.username == username {
        earlier + 1 + replay.directory.policy.waiting_days < day
          and not rules.is_on_hold(replay.heard, other, day)
      }
    }
  }
}

proof fn name_lasts(
  arrivals: [Notice],
  past: [Step],
  decisions: [Decision],
  person: Id,
  eve: Day,
  day: Day,
) {
  require eve <= day
  require rules.new_standing(decisions, person, eve) == rules.old_standing(past, person, eve)
  require every later: Day {
    later <= eve or rules.keeps_account(arrivals, decisions, person, later)
  }

  claim rules.is_never_renamed(past, decisions, person, eve, day)
  decreases day - eve

  if eve < day { name_lasts(arrivals, past, decisions, person, eve, day - 1) }
}
