import ./accounts { Status }
import ./notices { Content }
import ./old_module { OldModule }
import ./samples { Drawn, DrawnName, Few, arrivals_of, job, quiet_day, sent, short_policy }

// A slow model, written from SPEC.md and NOTES.md. It works out every day from all of the notices,
// and calls nothing of the program's.

// What each of a person's records says, as far as is known on the day, in the order that the
// records were first heard of.
fn known_on(day: Int, person: Id, arrivals: [Notice]) -> List<Content> {
  mine = arrivals.filter(notice => notice.person == person and notice.received <= day)
  var by_record = Map.of(mine, notice => (notice.record, notice.content))
  for notice in mine.sorted_by(notice => notice.written) {
    by_record[notice.record] = notice.content
  }

  by_record.values()
}

const for_ever = 1_000_000

// The first and last days of the records of one kind.
fn spans(known: [Content], kind: Str) -> List<(Int, Int)> {
  known.filter_map(content => match (content, kind) {
    (:engagement(period, _), "job")
      | (:suspension(period), "suspension")
      | (:hold(period), "hold") => (Int(period.first), Int(period.last else for_ever))
    else => none
  })
}

// The first proposal for the name on the first engagement that covers the day.
fn stem_on(day: Int, known: [Content]) -> Str? {
  for content in known {
    if content is :engagement(period, full_name)
        and period.first <= day <= (period.last else for_ever) {
      return DrawnName.all.first_where(name => name.full_name == full_name)?.stem
    }
  }

  none
}

data ModelAccount { username: Text, opened: Int, status: Status, last_engaged: Int }
data Tenure { username: Text, person: Id, last_day: Int }

type Model { policy: Policy, accounts: Map<Id, ModelAccount> = Map(), tenures: List<Tenure> = [] }

fn Model.is_free(self, username: Str, person: Id, day: Int, arrivals: [Notice]) -> Bool {
  not @accounts.any((_, account) => account.username == username)
    and @tenures.filter(had => had.username == username and had.person != person).all(had => {
      day - had.last_day > @policy.waiting_days
        and spans(known_on(day, had.person, arrivals), "hold").all(span => span.1 < day)
    })
}

fn Model.step(edit self, person: Id, day: Int, arrivals: [Notice]) {
  known = known_on(day, person, arrivals)
  is_engaged = spans(known, "job").any(span => span.0 <= day <= span.1)
  is_suspended = spans(known, "suspension").any(span => span.0 <= day <= span.1)
  if not @accounts.has(person) and stem_on(day, known) is some(stem) {
    var username: Text = stem, number = 1
    while not @is_free(username, person, day, arrivals) {
      number += 1
      username = "{stem}{number}"
    }

    @accounts[person] = ModelAccount { username, opened: day, status: :active, last_engaged: day }
  }

  edit account = @accounts.get(person) else return
  account.status = if not is_engaged {
    :retained
  } else if is_suspended {
    :suspended
  } else {
    :active
  }

  if is_engaged { account.last_engaged = day }

  last_needed = (spans(known, "job").map(span => span.1) + [account.last_engaged]).max() else 0
  if day - last_needed > @policy.retention_days and spans(known, "hold").all(span => span.1 < day) {
    @tenures.push(Tenure { username: account.username, person, last_day: day })
    _ = @accounts.swap_remove(person)
  }
}

test "every account on every day is as the model has it" (
  drawn: List<Drawn>,
  retention_days: Few,
  waiting_days: Few,
) {
  arrivals = arrivals_of(drawn)
  policy = Policy { retention_days, waiting_days }
  decisions = decide(arrivals, policy)
  people = Set.of(arrivals.map(notice => notice.person))
  var model = Model { policy }
  for day in 0..=quiet_day(arrivals) {
    for person in people {
      model.step(person, day, arrivals)
      expect decisions.count(made => made.person == person and made.day == day) <= 1
      actual = decisions.last_where(made => made.person == person and made.day <= day)?.account
      expect actual.map(has => ("{has.username}", Int(has.opened), has.status))
        == model.accounts.get(person).map(has => (has.username, has.opened, has.status))
    }
  }

  expect decisions.map(made => made.day).is_sorted()
}

test "Go is asked once for each account, and once more for each new name" (drawn: List<Drawn>) {
  decisions = decide(arrivals_of(drawn), Policy { retention_days: 1, waiting_days: 3 })
  opened = decisions.count(made => made.account?.opened == made.day)
  usernames = Set.of(decisions.filter_map(made => made.account?.username))
  expect OldModule.propose_username.calls.size <= opened + usernames.size
}

test "dates at the ends of the calendar" {
  (first, last): (Day, Day) = (-719_528, 2_932_896)
  decisions = decide(
    [sent(first, "a", "E", job(first, last)), sent(first, "b", "E", job(first, last - 1))],
    short_policy,
  )
  expect decisions.map(made => (made.day, made.person, made.account?.status))
    == [(first, "a", :active), (first, "b", :active), (last, "b", :retained)]
}
