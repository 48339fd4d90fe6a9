// Short ways to write notices in tests.
import ./accounts { Policy }
import ./notices { Content, Day, Id, Notice, Period }

pub const header = "received,written,person,record,kind,first,last,name\n"

pub const short_policy = Policy { retention_days: 10, waiting_days: 20 }

// People are called Jo Smith unless a test says otherwise, so that they compete for usernames.
pub fn job(first: Day, last: Day?, full_name: Str = "Jo Smith") -> Content {
  :engagement(Period { first, last }, full_name)
}

pub fn suspension(first: Day, last: Day?) -> Content { :suspension(Period { first, last }) }
pub fn hold(first: Day, last: Day?) -> Content { :hold(Period { first, last }) }

// A notice that arrives on the day it's written.
pub fn sent(day: Day, person: Id, record: Id, content: Content) -> Notice {
  Notice { received: day, written: day, person, record, content }
}

// Under `short_policy`, this account closes on day 5 and is deleted on day 15. Its name is reserved
// through day 35.
pub const leaver = sent(0, "a", "E", job(0, 4))

// A generated notice. With few people, records and days, they often overlap and overtake.
pub data Drawn {
  person: Who,
  kind: DrawnKind,
  is_second_record: Bool,
  gap: Few,    // days since the previous arrival
  delay: Few,  // days on the way
  start: Offset,
  length: Few?,
  name: DrawnName,
}

// Two of the three share a stem, so that people still compete for usernames.
pub table DrawnName | full_name: Str | stem: Str {
  jo_smith          | "Jo Smith"     | "jsmith"
  jan_smith         | "Jan Smith"    | "jsmith"
  jo_jones          | "Jo Jones"     | "jjones"
}

pub type Who = ann | bob | cy
pub type DrawnKind = job | short_job | suspension | hold | no_job | no_suspension | no_hold
pub type Few = Int where 0 <= it <= 6
pub type Offset = Int where -6 <= it <= 6

pub fn arrivals_of(drawn: [Drawn]) -> List<Notice> {
  var arrivals = List<Notice>(), received = 0
  for each_one in drawn {
    received += each_one.gap
    first = received + each_one.start
    last: Day? = each_one.length.map(days => first + days)
    (record, content): (Str, Content) = match each_one.kind {
      :job => ("E", job(first, last, each_one.name.full_name))
      :short_job => ("E", job(received, received + 1, each_one.name.full_name))
      :suspension => ("S", suspension(first, last))
      :hold => ("H", hold(first, last))
      :no_job => ("E", :withdrawal)
      :no_suspension => ("S", :withdrawal)
      :no_hold => ("H", :withdrawal)
    }

    arrivals.push(Notice {
      received,
      written: received - each_one.delay,
      person: each_one.person.name,
      record: if each_one.is_second_record { "{record}2" } else { "{record}1" },
      content,
    })
  }

  arrivals
}

pub fn last_arrival(drawn: [Drawn]) -> Day { arrivals_of(drawn).last()?.received else 0 }

// Nothing changes after this day, under a policy of a few days.
pub fn quiet_day(arrivals: [Notice]) -> Day { (arrivals.last()?.received else 0) + 30 }

// A contract of one day, which makes the old module give up the name whatever else there is.
pub data Stint { person: Who, gap: Few, job_days: Few?, hold_days: Few? }

pub fn arrivals_in_turn(stints: [Stint], waiting_days: Few) -> List<Notice> {
  var arrivals = List<Notice>(), day = 0
  for stint in stints {
    day += stint.gap + waiting_days
    person = stint.person.name
    arrivals.push(sent(day, person, "C", job(day, day)))
    arrivals.push(sent(day, person, "E", job(day, stint.job_days.map(days => day + 3 * days))))
    if stint.hold_days is some(days) {
      arrivals.push(sent(day, person, "H", hold(day + 2, day + 2 + 3 * days)))
    }
  }

  arrivals
}
