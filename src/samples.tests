// Short ways to write notices in tests.
import ./accounts { Policy }
import ./notices { Content, Day, Id, Notice, Period }

pub const short_policy = Policy { retention_days: 10, waiting_days: 20 }

// Everybody is called Jo Smith, so that they compete for usernames.
pub fn job(first: Day, last: Day?) -> Content { :engagement(Period { first, last }, "Jo Smith") }
pub fn suspension(first: Day, last: Day?) -> Content { :suspension(Period { first, last }) }
pub fn hold(first: Day, last: Day?) -> Content { :hold(Period { first, last }) }

// A notice that arrives on the day it's written.
pub fn sent(day: Day, person: Id, record: Id, content: Content) -> Notice {
  Notice { received: day, written: day, person, record, content }
}
