// What is known about one person, and what it says about any given day.
import ./accounts { Days }
import ./notices { Content, Day, Id, Notice, Period }

pub data Version { written: Day, content: Content }

// A withdrawn record stays here, so that a late copy of the original can't bring it back.
pub type Records { pub readonly latest: Map<Id, Version> = Map() }

pub fn Records.new() -> Records { Records {} }

// The notice that was written last counts. Of two from the same day, the later arrival does.
pub spec fn version_after(before: Version?, notice: Notice) -> Version {
  if before is some(known) and known.written > notice.written {
    known
  } else {
    Version { written: notice.written, content: notice.content }
  }
}

pub fn Records.receive(edit self, notice: Notice) {
  claim @latest.get(notice.record) == version_after((old @latest).get(notice.record), notice)
  claim every other: Id {
    other == notice.record or @latest.get(other) == (old @latest).get(other)
  }

  if @latest.get(notice.record) is some(known) and known.written > notice.written { return }
  @latest[notice.record] = Version { written: notice.written, content: notice.content }
}

// The name on an engagement that covers the day, or none if no engagement does.
pub fn Records.engaged_as(self, day: Day) -> Text? {
  claim (result is not none) == @is_engaged(day)
  claim if result is some(name) {
    any _, version in @latest {
      version.content is :engagement(period, full_name) and period.covers(day) and full_name == name
    }
  }

  for _, version in @latest {
    if version.content is :engagement(period, full_name) and period.covers(day) { return full_name }
  }

  none
}

pub fn Records.is_engaged(self, day: Day) -> Bool {
  any _, version in @latest {
    version.content is :engagement(period, _) and period.covers(day)
  }
}

pub fn Records.is_suspended(self, day: Day) -> Bool {
  any _, version in @latest {
    version.content is :suspension(period) and period.covers(day)
  }
}

// These two read the dates for themselves, so that claims share no slip with the code.
pub spec fn Records.every_engagement_ended_before(self, day: Int) -> Bool {
  every _, version in @latest {
    if version.content is :engagement(period, _) { period.last is some(last) and last < day }
  }
}

pub spec fn Records.every_hold_ended_before(self, day: Int) -> Bool {
  every _, version in @latest {
    if version.content is :hold(period) { period.last is some(last) and last < day }
  }
}

pub spec fn Records.is_held_through(self, last: Day?) -> Bool {
  every day: Day {
    @every_hold_ended_before(day) == not (last is some(end) and day <= end)
  }
}

// Whether an engagement covers this day or a later one.
pub fn Records.is_expected(self, day: Int) -> Bool {
  claim result == not @every_engagement_ended_before(day)

  any _, version in @latest {
    version.content is :engagement(period, _) and not period.is_over(day)
  }
}

// A hold that hasn't begun counts too, since what's deleted today can't be held tomorrow.
pub fn Records.is_held(self, day: Day) -> Bool {
  claim result == not @every_hold_ended_before(day)

  any _, version in @latest { version.content is :hold(period) and not period.is_over(day) }
}

// The last day on which they count as held, or none if they have no hold.
pub fn Records.held_through(self) -> Day? {
  claim @is_held_through(result)

  var through: Day? = none
  for _, version in @latest {
    :hold(period) = version.content else continue
    last = period.last else notices.end_of_calendar
    through = max(through else last, last)
  }

  through
}

// The first day after this one on which a record begins or ends, or an engagement has been over
// for the whole of its retention.
pub fn Records.next_turn(self, day: Day, retention_days: Days) -> Int? {
  claim if result is some(next) { day < next }
  claim every _, version in @latest {
    if version.content.period() is some(period) { has_no_turn(period, retention_days, day, result) }
  }

  var turn: Int? = none
  for _, version in @latest {
    period = version.content.period() else continue
    turn = sooner(turn, period.first, after: day)
    last = period.last else continue
    turn = sooner(turn, last + 1, after: day)
    turn = sooner(turn, last + 1 + retention_days, after: day)
  }

  turn
}

pub spec fn is_between(day: Int, after: Int, before: Int?) -> Bool {
  after < day and if before is some(end) { day < end }
}

spec fn has_no_turn(period: Period, retention_days: Int, after: Int, before: Int?) -> Bool {
  not is_between(period.first, after, before)
    and if period.last is some(last) {
      not is_between(last + 1, after, before)
        and not is_between(last + 1 + retention_days, after, before)
    }
}

pub fn sooner(best: Int?, candidate: Int, after: Day) -> Int? {
  if candidate <= after { best } else { min(best else candidate, candidate) }
}
