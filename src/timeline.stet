// What one person's account is from day to day, and the days on which two such histories differ.
import ./notices { Day, Period }
import ./old_module { Standing }

// With no standing, the person has no account from this day on.
pub data Change { day: Day, standing: Standing? }

// Of several changes on one day, the last counts.
pub data Timeline { changes: List<Change> }
  where every at in 1..changes.size { changes[at - 1].day <= changes[at].day }

pub data Mismatch { period: Period, by_old: Standing?, by_new: Standing? }

fn Timeline.count_through(self, day: Day) -> Size {
  @changes.partition_point(change => change.day <= day)
}

pub fn Timeline.standing_on(self, day: Day) -> Standing? {
  count = @count_through(day)
  if count == 0 { none } else { @changes[count - 1].standing }
}

// The last day before the next change, or none if there isn't another.
fn Timeline.steady_through(self, day: Day) -> Day? {
  (try @changes.get(@count_through(day))).day - 1
}

fn earlier(a: Day?, b: Day?) -> Day? { min(a else return b, b else return a) }

pub fn mismatches(by_old: Timeline, by_new: Timeline) -> List<Mismatch> {
  var found = List<Mismatch>(), first = notices.start_of_calendar
  loop {
    last = earlier(by_old.steady_through(first), by_new.steady_through(first))
    mismatch = Mismatch {
      period: Period { first, last },
      by_old: by_old.standing_on(first),
      by_new: by_new.standing_on(first),
    }

    if mismatch.by_old != mismatch.by_new { found.push(mismatch) }
    first = (last else return found) + 1
  }
}
