// What the staff office tells the identity team.
import time

pub type Day = time.DayNumber

pub const start_of_calendar: Day = -719_528  // 0000-01-01
pub const end_of_calendar: Day = 2_932_896   // 9999-12-31

// Names a person or one of their records. A stray space would make one person into two.
pub type Id = Text where is_id(it), "must be printable ASCII with no spaces"

fn is_id(text: Str) -> Bool {
  not text.is_empty() and text.bytes.all(byte => byte is '!'..='~')
}

// Both ends are included. With no last day, it goes on for ever.
pub data Period { first: Day, last: Day? } where first <= (last else first)

pub fn Period.covers(self, day: Day) -> Bool {
  claim result == (@first <= day and (@last is none or (@last is some(last) and day <= last)))

  @first <= day and not @is_over(day)
}

pub fn Period.is_over(self, day: Int) -> Bool { @last is some(last) and last < day }

// All that one record says. A correction states the whole record again.
pub type Content =
  | engagement(period: Period, full_name: Text)
  | suspension(Period)
  | hold(Period)
  | withdrawal

pub data Notice {
  received: Day,  // when it reached the identity team
  written: Day,   // when the staff office wrote it
  person: Id,
  record: Id,  // which of this person's records it's about
  content: Content,
}

pub fn Content.period(self) -> Period? {
  match self {
    :engagement(period, _) | :suspension(period) | :hold(period) => period
    :withdrawal => none
  }
}

pub fn are_in_arrival_order(arrivals: [Notice]) -> Bool {
  every at in 1..arrivals.size { arrivals[at - 1].received <= arrivals[at].received }
}

pub fn date_of(day: Day) -> time.Date { time.Date.from_day_number(day) }

expect Period { first: 5, last: 5 }.covers(5)
expect not Period { first: 5, last: 5 }.covers(4) and not Period { first: 5, last: 5 }.covers(6)
expect Period { first: 5, last: none }.covers(2_932_896)
expect is_id("!a~") and not is_id(each("", "a b", "a\t", "é"))
