// The rules of NOTES.md, in terms of the notices that come in and the decisions that go out.
// `replay.decide` is proved to keep them. None of this runs, and it reads the dates for itself, so
// that it shares no slip with the code.
import ./directory { Account }
import ./notices { Day, Id, Notice, Period }
import ./records { Version }
import ./replay { Decision }

// What one of a person's records says, going by the notices that were received by the day.
pub spec fn version_on(arrivals: [Notice], person: Id, record: Id, day: Int) -> Version? {
  last = arrivals.last() else return none
  before = version_on(arrivals[..arrivals.size - 1], person, record, day)
  if last.person == person and last.record == record and last.received <= day {
    records.version_after(before, last)
  } else {
    before
  }
}

// Rule 5. What counts is a notice about that very record, and none that has come was written later.
pub proof fn newest_notice_counts(arrivals: [Notice], person: Id, record: Id, day: Day) {
  claim if version_on(arrivals, person, record, day) is some(version) {
    any notice in arrivals {
      notice.person == person
        and notice.record == record
        and notice.received <= day
        and notice.written == version.written
        and notice.content == version.content
    }
  }

  claim every notice in arrivals {
    if notice.person == person and notice.record == record and notice.received <= day {
      version_on(arrivals, person, record, day) is some(version)
        and notice.written <= version.written
    }
  }
}

spec fn includes(period: Period, day: Int) -> Bool {
  period.first <= day and if period.last is some(last) { day <= last }
}

pub spec fn is_engaged(arrivals: [Notice], person: Id, day: Day) -> Bool {
  any record: Id {
    version_on(arrivals, person, record, day) is some(version)
      and version.content is :engagement(period, _)
      and includes(period, day)
  }
}

pub spec fn is_suspended(arrivals: [Notice], person: Id, day: Day) -> Bool {
  any record: Id {
    version_on(arrivals, person, record, day) is some(version)
      and version.content is :suspension(period)
      and includes(period, day)
  }
}

// The account that a person has at the end of the day.
pub spec fn account_on(decisions: [Decision], person: Id, day: Int) -> Account? {
  last = decisions.last() else return none
  if last.person == person and last.day <= day { return last.account }
  account_on(decisions[..decisions.size - 1], person, day)
}

// Decisions come in order of day, with at most one for a person on a day.
pub spec fn are_in_order(decisions: [Decision]) -> Bool {
  every at, made in decisions {
    every earlier in 0..at {
      decisions[earlier].day < made.day
        or (decisions[earlier].day == made.day and decisions[earlier].person != made.person)
    }
  }
}

// Rule 1. An account is active exactly when an engagement covers the day and no suspension applies.
// It's suspended exactly when both do, and otherwise it's retained, or there's none.
pub spec fn has_right_status(
  arrivals: [Notice],
  decisions: [Decision],
  person: Id,
  day: Day,
) -> Bool {
  match account_on(decisions, person, day)?.status {
    some(:active) => is_engaged(arrivals, person, day) and not is_suspended(arrivals, person, day)
    some(:suspended) => is_engaged(arrivals, person, day) and is_suspended(arrivals, person, day)
    some(:retained) | none => not is_engaged(arrivals, person, day)
  }
}
