// What one person's account is from day to day, and the days on which two such histories differ.
import ./accounts { Standing, Username }
import ./notices { Day, Period }

// With no standing, the person has no account from this day on.
pub data Change { day: Day, standing: Standing? }

// Of several changes on one day, the last counts.
pub data Timeline { changes: List<Change> }
  where every at in 1..changes.size { changes[at - 1].day <= changes[at].day }

pub data Mismatch { period: Period, by_old: Standing?, by_new: Standing? }

// A whole run of days with one username, whatever the account's status.
pub data Tenure { username: Username, period: Period }

fn Timeline.count_through(self, day: Day) -> Size {
  claim result <= @changes.size
  claim every at in 0..@changes.size { (at < result) == (@changes[at].day <= day) }

  @changes.partition_point(change => change.day <= day)
}

pub spec fn standing_after(changes: [Change], day: Day) -> Standing? {
  last = changes.last() else return none
  if last.day <= day { last.standing } else { standing_after(changes[..changes.size - 1], day) }
}

pub fn Timeline.standing_on(self, day: Day) -> Standing? {
  claim result == standing_after(@changes, day)

  count = @count_through(day)
  if count == 0 { none } else { @changes[count - 1].standing }
}

// The last day before the next change, or none if there isn't another.
fn Timeline.steady_through(self, day: Day) -> Day? {
  claim if result is some(last) { day <= last }
  claim every later: Day {
    if day <= later <= (result else later) { @standing_on(later) == @standing_on(day) }
  }

  (try @changes.get(@count_through(day))).day - 1
}

// The last day before the username changes, comes or goes, or none if it never does.
fn Timeline.same_name_through(self, day: Day) -> Day? {
  spec username = @standing_on(day)?.username
  claim if result is some(last) {
    day <= last < notices.end_of_calendar and @standing_on(last + 1)?.username != username
  }

  claim every later: Day {
    if day <= later <= (result else later) { @standing_on(later)?.username == username }
  }

  var from = day
  loop {
    invariant day <= from and every later: Day {
      if day <= later <= from { @standing_on(later)?.username == username }
    }

    last = try @steady_through(from)
    from = last + 1
    if @standing_on(from)?.username != @standing_on(day)?.username { return last }
  }
}

// It's the day before the first, or the day after the last.
pub spec fn Tenure.borders(self, day: Day) -> Bool {
  day == @period.first - 1 or (@period.last is some(last) and day == last + 1)
}

// The name is theirs on each of its days, and not on those that border it.
spec fn Tenure.agrees_with(self, timeline: Timeline) -> Bool {
  @period.last != notices.end_of_calendar and every day: Day {
    if @period.covers(day) or @borders(day) {
      (timeline.standing_on(day)?.username == @username) == @period.covers(day)
    }
  }
}

pub spec fn are_in_order(tenures: [Tenure]) -> Bool {
  every at, tenure in tenures {
    every before in 0..at { tenures[before].period.is_over(tenure.period.first) }
  }
}

pub fn Timeline.tenures(self) -> List<Tenure> {
  claim every day: Day {
    if @standing_on(day) is not none {
      any tenure in result { tenure.period.covers(day) }
    }
  }

  claim every tenure in result { tenure.agrees_with(self) }
  claim are_in_order(result)

  var found = List<Tenure>(), first = notices.start_of_calendar
  loop {
    invariant every day: Day {
      if day < first and @standing_on(day) is not none {
        any tenure in found { tenure.period.covers(day) }
      }
    }

    invariant every tenure in found { tenure.agrees_with(self) and tenure.period.is_over(first) }

    last = @same_name_through(first)
    if @standing_on(first) is some(has) {
      found.push(Tenure { username: has.username, period: Period { first, last } })
    }

    first = (last else return found) + 1
  }
}

fn earlier(a: Day?, b: Day?) -> Day? { min(a else return b, b else return a) }

spec fn Mismatch.agrees_with(self, by_old: Timeline, by_new: Timeline) -> Bool {
  @by_old != @by_new and every day: Day {
    if @period.covers(day) {
      @by_old == by_old.standing_on(day) and @by_new == by_new.standing_on(day)
    }
  }
}

pub fn mismatches(by_old: Timeline, by_new: Timeline) -> List<Mismatch> {
  // Every day on which the two differ is listed.
  claim every day: Day {
    if by_old.standing_on(day) != by_new.standing_on(day) {
      any listed in result { listed.period.covers(day) }
    }
  }

  // Every day that's listed has the two different things that are listed for it.
  claim every listed in result { listed.agrees_with(by_old, by_new) }

  var found = List<Mismatch>(), first = notices.start_of_calendar
  loop {
    invariant every day: Day {
      if day < first and by_old.standing_on(day) != by_new.standing_on(day) {
        any listed in found { listed.period.covers(day) }
      }
    }

    last = earlier(by_old.steady_through(first), by_new.steady_through(first))
    mismatch = Mismatch {
      period: Period { first, last },
      by_old: by_old.standing_on(first),
      by_new: by_new.standing_on(first),
    }

    if mismatch.by_old != mismatch.by_new { found.push(mismatch) }
    first = (last else return found) + 1
  }
}
