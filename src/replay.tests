import ./accounts { Status }
import ./lookup
import ./notices { Content }
import ./old_module { OldModule }
import ./samples {
  Drawn, DrawnName, Few, Offset, Stint, arrivals_in_turn, arrivals_of, hold, job, last_arrival,
  quiet_day, sent, short_policy,
}

// A slow model, written from SPEC.md and NOTES.md. It works out every day from all of the notices,
// and calls nothing of the program's but the old module.

// What each of a person's records says, as far as is known on the day, in the order that the
// records were first heard of.
fn known_on(day: Int, person: Id, arrivals: [Notice]) -> List<Content> {
  mine = arrivals.filter(notice => notice.person == person and notice.received <= day)
  var by_record = Map.of(mine, notice => (notice.record, notice.content))
  for notice in mine.sorted_by(notice => notice.written) {
    by_record[notice.record] = notice.content
  }

  by_record.values()
}

const for_ever = 1_000_000

// The first and last days of the records of one kind.
fn spans(known: [Content], kind: Str) -> List<(Int, Int)> {
  known.filter_map(content => match (content, kind) {
    (:engagement(period, _), "job")
      | (:suspension(period), "suspension")
      | (:hold(period), "hold") => (Int(period.first), Int(period.last else for_ever))
    else => none
  })
}

// The first proposal for the name on the first engagement that covers the day.
fn stem_on(day: Int, known: [Content]) -> Str? {
  for content in known {
    if content is :engagement(period, full_name)
        and period.first <= day <= (period.last else for_ever) {
      return DrawnName.all.first_where(name => name.full_name == full_name)?.stem
    }
  }

  none
}

data ModelAccount { username: Text, opened: Int, status: Status, last_engaged: Int }
data Tenure { username: Text, person: Id, last_day: Int }

type Model { policy: Policy, accounts: Map<Id, ModelAccount> = Map(), tenures: List<Tenure> = [] }

fn Model.is_free(self, username: Str, person: Id, day: Int, arrivals: [Notice]) -> Bool {
  not @accounts.any((_, account) => account.username == username)
    and @tenures.filter(had => had.username == username and had.person != person).all(had => {
      day - had.last_day > @policy.waiting_days
        and spans(known_on(day, had.person, arrivals), "hold").all(span => span.1 < day)
    })
}

fn Model.step(edit self, person: Id, day: Int, arrivals: [Notice]) {
  known = known_on(day, person, arrivals)
  is_engaged = spans(known, "job").any(span => span.0 <= day <= span.1)
  is_suspended = spans(known, "suspension").any(span => span.0 <= day <= span.1)
  if not @accounts.has(person) and stem_on(day, known) is some(stem) {
    var username: Text = stem, number = 1
    while not @is_free(username, person, day, arrivals) {
      number += 1
      username = "{stem}{number}"
    }

    @accounts[person] = ModelAccount { username, opened: day, status: :active, last_engaged: day }
  }

  edit account = @accounts.get(person) else return
  account.status = if not is_engaged {
    :retained
  } else if is_suspended {
    :suspended
  } else {
    :active
  }

  if is_engaged { account.last_engaged = day }

  last_needed = (spans(known, "job").map(span => span.1) + [account.last_engaged]).max() else 0
  if day - last_needed > @policy.retention_days and spans(known, "hold").all(span => span.1 < day) {
    @tenures.push(Tenure { username: account.username, person, last_day: day })
    _ = @accounts.swap_remove(person)
  }
}

// Before the changeover, the person has whatever the old module leaves them with that day.
fn Model.follow(edit self, person: Id, day: Int, steps: [Step]) {
  real = lookup.by_old(steps, person, day)
  if @accounts.get(person) is some(had) and real?.username != had.username {
    @tenures.push(Tenure { username: had.username, person, last_day: day })
    _ = @accounts.swap_remove(person)
  }

  has = real else return
  edit account = @accounts.get_or_insert(person, ModelAccount {
    username: has.username,
    opened: day,
    status: has.status,
    last_engaged: day - 1,
  })

  account.status = has.status
  if has.status != :retained { account.last_engaged = day }
}

// Each day, and before anything else, people who come back get their last usernames.
fn Model.restore(edit self, day: Int, arrivals: [Notice]) {
  wanted = @tenures.filter(had => {
    not @accounts.has(had.person)
      and not @tenures.any(other => other.person == had.person and other.last_day > had.last_day)
      and spans(known_on(day, had.person, arrivals), "job").any(span => span.0 <= day <= span.1)
      and @is_free(had.username, had.person, day, arrivals)
  })

  for had in wanted {
    if wanted.any(rival => rival.username == had.username and rival.last_day > had.last_day) {
      continue
    }

    @accounts[had.person] = ModelAccount {
      username: had.username,
      opened: day,
      status: :active,
      last_engaged: day,
    }
  }
}

fn expect_as_modeled(arrivals: [Notice], policy: Policy, changeover_day: Day?) {
  decisions = decide(arrivals, policy, changeover_day.map(day => Changeover(arrivals, policy, day)))
  steps = OldModule.run(arrivals, policy, notices.end_of_calendar)
  people = Set.of(arrivals.map(notice => notice.person))
  var model = Model { policy }
  for day in 0..=max(quiet_day(arrivals), (changeover_day else 0) + 30) {
    is_old_in_charge = day < (changeover_day else day)
    if not is_old_in_charge { model.restore(day, arrivals) }

    // After the day of the changeover, those who have had an account choose before the others.
    in_turn = people.keys().sorted_by(person => {
      not is_old_in_charge
        and day != changeover_day
        and not model.tenures.any(had => had.person == person)
    })

    for person in in_turn {
      if is_old_in_charge {
        model.follow(person, day, steps)
      } else {
        model.step(person, day, arrivals)
      }

      expect decisions.count(made => made.person == person and made.day == day) <= 1
      actual = lookup.account(decisions, person, day)
      expect actual.map(has => ("{has.username}", Int(has.opened), has.status))
        == model.accounts.get(person).map(has => (has.username, has.opened, has.status))
    }
  }

  expect decisions.map(made => made.day).is_sorted()
}

test "every account on every day is as the model has it" (
  drawn: List<Drawn>,
  retention_days: Few,
  waiting_days: Few,
) {
  policy = Policy { retention_days, waiting_days }
  expect_as_modeled(arrivals_of(drawn), policy, none)
}

test "every account is as the model has it, before and after a changeover" (
  earlier: List<Drawn>,
  later: List<Drawn>,
  offset: Offset,
  retention_days: Few,
  waiting_days: Few,
) {
  policy = Policy { retention_days, waiting_days }
  expect_as_modeled(arrivals_of(earlier + later), policy, last_arrival(earlier) + offset)
}

test "a changeover is as the model has it when a name has passed through many hands" (
  stints: List<Stint>,
  offset: Offset,
  waiting_days: Few,
) {
  arrivals = arrivals_in_turn(stints, waiting_days)
  changeover_day = (arrivals.last()?.received else 0) + 4 + offset
  expect_as_modeled(arrivals, Policy { retention_days: 0, waiting_days }, changeover_day)
}

test "everybody who starts on one day is as the model has it, after names have changed hands" (
  stints: List<Stint>,
  gap: Few,
  waiting_days: Few,
) {
  earlier = arrivals_in_turn(stints, waiting_days)
  day = (earlier.last()?.received else 0) + 2 + gap

  // The newcomer is heard of first. The others' jobs are cut short, so that they have to return.
  var arrivals = [sent(0, "di", "E", job(day, none))] + earlier.filter(sent => sent.record != "E")
  for person in ["ann", "bob", "cy"] { arrivals.push(sent(day, person, "F", job(day, none))) }
  for changeover_day in [none, some(day / 2), day - 1, day] {
    expect_as_modeled(arrivals, Policy { retention_days: 0, waiting_days }, changeover_day)
  }
}

// One of seven namesakes works for a day, or has their hold set or withdrawn.
data Event { person: Few, gap: Few, kind: EventKind }
type EventKind = shift | shift_with_newcomer | hold(days: Few?) | no_hold

test "a crowd gets the names that the model gives, as reservations come and go" (
  events: List<Event>,
  waiting_days: Few,
) {
  var arrivals = List<Notice>(), day = 0
  for at, event in events {
    day += event.gap / 2
    person: Id = "p{event.person}"
    arrivals.push(match event.kind {
      :shift | :shift_with_newcomer => sent(day, person, "E", job(day, day))
      :hold(days) => sent(day, person, "H", hold(day, days.map(length => day + 2 * length)))
      :no_hold => sent(day, person, "H", :withdrawal)
    })

    if event.kind is :shift_with_newcomer { arrivals.push(sent(day, "n{at}", "E", job(day, day))) }
  }

  for changeover_day in [none, some(day / 2)] {
    expect_as_modeled(arrivals, Policy { retention_days: 0, waiting_days }, changeover_day)
  }
}

test "accounts change on the same days, whether or not people compete for usernames" (
  drawn: List<Drawn>,
  retention_days: Few,
  waiting_days: Few,
) {
  policy = Policy { retention_days, waiting_days }
  arrivals = arrivals_of(drawn)
  apart = arrivals.map(notice => match notice.content {
    :engagement(period, _) => Notice { ..notice, content: :engagement(period, notice.person) }
    else => notice
  })

  expect decide(arrivals, policy).map(made => (made.day, made.person, made.account?.status))
    == decide(apart, policy).map(made => (made.day, made.person, made.account?.status))
}

// What the new rules change, if they take over on the day.
fn changes_from(day: Day, arrivals: [Notice], policy: Policy = short_policy) -> List<Text> {
  decide(arrivals, policy, Changeover(arrivals, policy, day))
    .filter(made => made.day >= day)
    .map(made => match made.account {
      some(has) => "{made.day} {made.person} {has.username} {has.status.name}"
      none => "{made.day} {made.person} deleted"
    })
}

test "a run of retained days isn't broken by a reopening that's undone that day" {
  // On day 8, the old module opens the account for an offer, and closes it for a late notice.
  arrivals = [
    sent(0, "a", "E", job(0, 4)),
    sent(8, "a", "F", job(8, none)),
    sent(8, "a", "E", job(0, 3)),
    sent(9, "a", "F", :withdrawal),
  ]
  expect changes_from(10, arrivals) == ["15 a deleted"]
}

test "an account that's replaced within a day leaves a reserved name, and no retained days" {
  // On day 15, the old module deletes jsmith, and opens and closes jsmith2.
  arrivals = [
    sent(0, "a", "E", job(0, 4)),
    sent(15, "a", "F", job(15, none)),
    sent(15, "a", "E", job(0, 3)),
    sent(16, "a", "F", :withdrawal),
    sent(35, "b", "E", job(35, none)),
    sent(36, "c", "E", job(36, none)),
  ]
  expect changes_from(20, arrivals) == ["25 a deleted", "35 b jsmith3 active", "36 c jsmith active"]
}

test "an account that the old module opens and deletes within a day reserves no name" {
  arrivals = [
    sent(5, "b", "E", job(6, none)),
    sent(5, "a", "F", job(5, none)),
    sent(5, "a", "E", job(0, 3)),
  ]
  expect changes_from(6, arrivals, Policy { retention_days: 0, waiting_days: 20 })
    == ["6 b jsmith active", "6 a jsmith2 active"]
}

test "a notice that's received on the day of the changeover counts on that day" {
  arrivals = [sent(0, "a", "E", job(0, 4)), sent(15, "a", "H", hold(15, 16))]
  expect changes_from(15, arrivals) == ["17 a deleted"]
}

// The old module deletes this account 11 days after it's opened, though its owner stays on.
fn locked_out(person: Id, day: Day, full_name: Str = "Jo Smith") -> List<Notice> {
  [sent(day, person, "C", job(day, day, full_name)), sent(day, person, "E", job(day, none))]
}

test "a last username comes back ahead of the first proposal, and of an earlier username" {
  arrivals = locked_out("a", 0) + locked_out("a", 20, "Jo Jones")
  expect changes_from(each(32, 90), arrivals).map(change => change[3..]) == ["a jjones active"]
}

test "a last username comes back on the day of the changeover, or any later day" {
  arrivals = [sent(0, "a", "E", job(0, 4, "Jo Jones")), sent(20, "a", "F", job(20, none))]
  expect changes_from(each(16, 19, 20), arrivals) == ["20 a jjones active"]
}

test "a last username comes back every time" {
  arrivals = [
    sent(0, "a", "E", job(0, 4, "Jo Jones")),
    sent(20, "a", "F", job(20, 20)),
    sent(40, "a", "G", job(40, none)),
  ]
  expect changes_from(20, arrivals)
    == ["20 a jjones active", "21 a jjones retained", "31 a deleted", "40 a jjones active"]
}

test "a name goes to an earlier owner if the last doesn't want it, or can't have it" {
  both = locked_out("a", 0) + locked_out("b", 40)
  expect changes_from(90, both) == ["90 a jsmith2 active", "90 b jsmith active"]
  expect changes_from(90, both + [sent(60, "b", "E", :withdrawal)]) == ["90 a jsmith active"]
  expect changes_from(90, both + [sent(60, "a", "H", hold(60, none))])
    == ["90 a jsmith active", "90 b jsmith2 active"]
}

// The accounts that are opened from the day on, with no changeover.
fn openings_from(day: Day, arrivals: [Notice]) -> List<Text> {
  decide(arrivals.sorted_by(notice => notice.received), short_policy)
    .filter(made => made.day >= day)
    .filter_map(made => {
      has = try made.account
      if has.opened == made.day { "{made.person} {has.username}" } else { none }
    })
}

// Each has jsmith in turn. It waits after a through day 35, and after b through day 75.
const two_owners = [sent(0, "a", "E", job(0, 4)), sent(40, "b", "E", job(40, 44))]

test "a returner doesn't get a name that somebody else has, or that's waiting after them" {
  (day, username) =
    each((41, "jsmith2"), (54, "jsmith2"), (55, "jsmith2"), (75, "jsmith2"), (76, "jsmith"))
  expect openings_from(day, two_owners[..] + [sent(day, "a", "F", job(day, none))])
    == ["a {username}"]
}

test "a returner doesn't get a name that's on hold for a later or an earlier owner" {
  (returner, held) = each(("a", "b"), ("b", "a"))
  (day, username) = each((90, "jjones"), (91, "jsmith"))
  later = [sent(80, held, "H", hold(80, 90)), sent(day, returner, "F", job(day, none, "Jo Jones"))]
  expect openings_from(day, two_owners[..] + later) == ["{returner} {username}"]
}

test "of two returners who want one name on one day, whoever had it last gets it" {
  later = ["a", "b"].map(person => sent(90, person, "F", job(90, none)))
  expect openings_from(90, two_owners[..] + later) == ["a jsmith2", "b jsmith"]
}

test "a returner who can't have their name chooses before a newcomer, except at a changeover" {
  arrivals =
    [sent(0, "z", "E", job(50, none))] + two_owners[..] + [sent(50, "a", "F", job(50, none))]
  expect openings_from(50, arrivals) == ["z jsmith3", "a jsmith2"]
  expect changes_from(49, arrivals)[..2] == ["50 z jsmith3 active", "50 a jsmith2 active"]
  expect changes_from(50, arrivals)[..2] == ["50 z jsmith2 active", "50 a jsmith3 active"]
}

test "a returner who can't have their name doesn't take another returner's" {
  arrivals = two_owners[..] + [
    sent(1, "c", "E", job(1, 4)),
    sent(50, "a", "F", job(50, none)),
    sent(50, "c", "F", job(50, none)),
  ]
  expect openings_from(50, arrivals) == ["a jsmith3", "c jsmith2"]
}

test "somebody who was given another name on returning gets that one the next time" {
  later = [sent(41, "a", "F", job(41, 41)), sent(90, "a", "G", job(90, none))]
  expect openings_from(41, two_owners[..] + later) == ["a jsmith2", "a jsmith2"]
}

test "a name that was passed over is given out as soon as it's free" {
  arrivals = [
    sent(0, "a", "E", job(0, 4)),
    sent(20, "a", "H", hold(20, each(none, some(44), some(49)))),
    sent(40, "b", "E", job(40, none)),
    sent(45, "a", "H", hold(20, 49)),
    sent(49, "c", "E", job(49, none)),
    sent(50, "d", "E", job(50, none)),
  ]
  expect openings_from(40, arrivals) == ["b jsmith2", "c jsmith3", "d jsmith"]
  expect openings_from(40, arrivals[..] + [sent(49, "a", "H", :withdrawal)])
    == ["b jsmith2", "c jsmith", "d jsmith3"]
}

test "a name that others passed over is still free for the owner that it's held for" {
  // a has jsmith, and then jsmith2, which d takes over. Only jsmith is left, and it's held for a.
  later = [
    sent(41, "a", "F", job(41, 41)),
    sent(74, "d", "E", job(74, none)),
    sent(75, "a", "H", hold(75, none)),
    sent(80, "e", "E", job(80, none)),
    sent(90, "a", "G", job(90, none)),
  ]
  expect openings_from(41, two_owners[..] + later)
    == ["a jsmith2", "d jsmith2", "e jsmith3", "a jsmith"]
}

test "being due back doesn't reserve a name" {
  expect openings_from(40, two_owners[..] + [sent(20, "a", "F", job(41, none))])
    == ["b jsmith", "a jsmith2"]
}

test "Go is asked once for each account, and once more for each new name" (drawn: List<Drawn>) {
  decisions = decide(arrivals_of(drawn), Policy { retention_days: 1, waiting_days: 3 })
  opened = decisions.count(made => made.account?.opened == made.day)
  usernames = Set.of(decisions.filter_map(made => made.account?.username))
  expect OldModule.propose_username.calls.size <= opened + usernames.size
}

test "dates at the ends of the calendar" {
  (first, last): (Day, Day) = (-719_528, 2_932_896)
  decisions = decide(
    [sent(first, "a", "E", job(first, last)), sent(first, "b", "E", job(first, last - 1))],
    short_policy,
  )
  expect decisions.map(made => (made.day, made.person, made.account?.status))
    == [(first, "a", :active), (first, "b", :active), (last, "b", :retained)]
}
