// Why `decide` keeps the rules: what's true of a Replay between any two of its steps.
part of replay

spec fn Replay.is_sound(self) -> Bool {
  @mirrors_history() and @looks_only_ahead() and @is_right_until_reviewed()
}

spec fn Replay.last_heard(self) -> Int { @heard.last()?.received else notices.start_of_calendar }

spec fn Replay.last_decided(self) -> Int {
  if @decisions.last() is some(last) { last.day } else { notices.start_of_calendar - 1 }
}

// The directory holds just what the notices and the decisions so far add up to.
spec fn Replay.mirrors_history(self) -> Bool {
  every person: Id {
    every day: Int {
      (day < @last_decided()
          or account_on(@decisions, person, day) == @directory.accounts.get(person))
        and every record: Id {
          day < @last_heard()
            or version_on(@heard, person, record, day) == @directory.version_of(person, record)
        }
    }
  }
}

// No appointment is in the past, or on a day that has already been decided for its person.
spec fn Replay.looks_only_ahead(self) -> Bool {
  every person: Id {
    every day: Day {
      if @agenda.has(person, day) {
        @last_heard() <= day
          and @last_decided() <= day
          and @directory.people.has(person)
          and every made in @decisions { made.person != person or made.day < day }
      }
    }
  } and rules.are_in_order(@decisions)
}

// If no more notices came, each person's account would be right up to their next appointment.
spec fn Replay.is_right_until_reviewed(self) -> Bool {
  every person: Id {
    every day: Day {
      rules.has_right_status(@heard, @decisions, person, day)
        or any due: Day { due <= day and @agenda.has(person, due) }
    }
  }
}

// Every earlier day is finished, and this one isn't begun.
spec fn Replay.is_ready_for(self, day: Int) -> Bool {
  @last_heard() <= day and @last_decided() < day and every person: Id {
    every due: Day {
      if @agenda.has(person, due) { day <= due }
    }
  }
}

proof fn one_more_notice(heard: [Notice], notice: Notice) {
  claim every person: Id {
    every record: Id {
      every day: Int {
        version_on(heard + [notice], person, record, day)
          == if person == notice.person and record == notice.record and notice.received <= day {
            some(records.version_after(version_on(heard, person, record, day), notice))
          } else {
            version_on(heard, person, record, day)
          }
      }
    }
  }
}

proof fn one_more_decision(decisions: [Decision], made: Decision) {
  claim every person: Id {
    every day: Int {
      account_on(decisions + [made], person, day)
        == if person == made.person and made.day <= day {
          made.account
        } else {
          account_on(decisions, person, day)
        }
    }
  }
}

// A person's Records answer as the notices do.
proof fn records_agree(known: Records, heard: [Notice], person: Id, day: Day) {
  require every record: Id {
    known.latest.get(record) == version_on(heard, person, record, day)
  }

  claim known.is_engaged(day) == rules.is_engaged(heard, person, day)
  claim known.is_suspended(day) == rules.is_suspended(heard, person, day)
}
