import ./lookup
import ./samples {
  Drawn, Few, Stint, arrivals_in_turn, arrivals_of, hold, job, quiet_day, sent, short_policy,
  suspension,
}

fn effects(arrivals: [Notice]) -> List<(Id, Day, Day?, Effect)> {
  compare(arrivals, short_policy).differences
    .map(found => (found.person, found.period.first, found.period.last, found.effect()))
}

test "a contractor who becomes an employee is locked out by the old module" {
  arrivals = [sent(0, "a", "C", job(0, 10)), sent(5, "a", "E", job(8, none))]
  expect effects(arrivals) == [("a", 11, 20, :locked_out), ("a", 21, none, :locked_out)]
  expect compare(arrivals, short_policy).differences[0].old_cause == "C ended"
}

test "a status that the old module changes and restores within a day is no difference" {
  expect effects([sent(0, "a", "C", job(0, 10)), sent(5, "a", "E", job(11, none))]).is_empty()
}

test "overlapping suspensions, and one that outlasts the job" {
  expect effects([
    sent(0, "a", "E", job(0, 9)),
    sent(1, "a", "S1", suspension(1, 3)),
    sent(1, "a", "S2", suspension(2, 5)),
    sent(8, "a", "S3", suspension(8, 12)),
  ]) == [("a", 4, 5, :suspension_missed), ("a", 13, 19, :left_open), ("a", 20, none, :left_open)]
}

test "a name on hold is reused by the old module" {
  arrivals = [
    sent(0, "a", "E", job(0, 4)),
    sent(16, "a", "H", hold(16, none)),
    sent(40, "b", "E", job(40, none)),
  ]
  expect effects(arrivals) == [("b", 40, none, :name_reused)]
  expect compare(arrivals, short_policy).differences[0].reused
    == ReusedName { username: "jsmith", former_owner: "a", reason: :records_hold }
}

test "somebody who is due back loses their account and name under the old module" {
  expect effects([sent(0, "a", "E1", job(0, 4)), sent(10, "a", "E2", job(20, none))])
    == [("a", 15, 19, :account_missing), ("a", 20, none, :other_name)]
}

test "statuses have an effect exactly when they differ" (by_old: Status?, by_new: Status?) {
  expect (status_effect(by_old, by_new) is none) == (by_old == by_new)
}

// The new rules start from nothing, or take over halfway through the notices, or after the last.
fn changeover_days(arrivals: [Notice]) -> List<Day?> {
  last = arrivals.last()?.received else 0
  [none, last / 2, last + 3]
}

fn expect_right_days(arrivals: [Notice], policy: Policy, changeover_day: Day?) {
  steps = OldModule.run(arrivals, policy, quiet_day(arrivals))
  changeover = changeover_day.map(day => Changeover(arrivals, policy, day))
  decisions = replay.decide(arrivals, policy, changeover)
  differences = compare(arrivals, policy, changeover_day).differences
  if changeover_day is some(day) { expect differences.all(found => day <= found.period.first) }
  for day in -1..=quiet_day(arrivals) {
    for person in ["ann", "bob", "cy"] {
      by_old = lookup.by_old(steps, person, day)
      by_new = lookup.by_new(decisions, person, day)
      listed = differences.filter(found => found.person == person and found.period.covers(day))
      expect listed.map(found => (found.by_old, found.by_new))
        == if by_old == by_new { [] } else { [(by_old, by_new)] }
    }
  }
}

test "each day on which the two differ is listed once, and no other day is" (
  drawn: List<Drawn>,
  retention_days: Few,
  waiting_days: Few,
) {
  arrivals = arrivals_of(drawn)
  for changeover_day in changeover_days(arrivals) {
    expect_right_days(arrivals, Policy { retention_days, waiting_days }, changeover_day)
  }
}

test "cutting off keeps each day up to the last once, and no later day" (drawn: List<Drawn>) {
  arrivals = arrivals_of(drawn)
  whole = compare(arrivals, short_policy)
  for last_day in whole.differences.flat_map(found => [
    found.period.first - 1,
    found.period.first,
  ]) {
    var cut = copy whole
    cut.cut_off(last_day)
    for day in last_day - 1..=last_day + 1 {
      expect people_on(day, cut) == if day <= last_day { people_on(day, whole) } else { [] }
    }
  }
}

fn people_on(day: Day, compared: Comparison) -> List<Id> {
  compared.differences.filter(found => found.period.covers(day)).map(found => found.person)
}

test "an account that's off in one system, and missing or off for another reason in the other" {
  // The old module closes the account when the contract ends, during a suspension.
  expect effects([
    sent(0, "a", "C", job(0, 4)),
    sent(0, "a", "E", job(0, 6)),
    sent(0, "a", "S", suspension(3, none)),
  ]) == [("a", 5, 6, :wrong_reason), ("a", 15, 16, :account_missing)]

  // It opens one for an offer whose withdrawal came first, and then retains it.
  offer = Notice { ..sent(0, "a", "E", job(5, 6)), received: 2 }
  expect effects([sent(1, "a", "E", :withdrawal), offer])
    == [("a", 5, 6, :left_open), ("a", 7, 16, :account_left_over)]
}

// The accounts jsmith and jsmith2 are deleted on day 15, and only then are their owners put on
// hold.
const two_on_hold = [
  sent(0, "a", "E", job(0, 4)),
  sent(0, "b", "E", job(0, 4)),
  sent(16, "a", "H", hold(16, none)),
  sent(16, "b", "H", hold(16, none)),
]

test "of several reserved names, each difference blames the owner of the one that was reused" {
  joiners = ["x", "y", "z"].map(person => sent(40, person, "E", job(40, none)))
  differences = compare(two_on_hold + joiners, short_policy).differences
  expect differences.map(found => (found.person, found.effect(), found.reused)) == [
    (
      "x",
      :name_reused,
      ReusedName { username: "jsmith", former_owner: "a", reason: :records_hold },
    ),
    (
      "y",
      :name_reused,
      ReusedName { username: "jsmith2", former_owner: "b", reason: :records_hold },
    ),
    ("z", :other_name, none),
  ]
}

test "somebody who returns after deletion is explained by their new account" {
  career = [sent(0, "x", "E1", job(0, 4, "Jo Jones")), sent(40, "x", "E2", job(40, none))]
  arrivals = (two_on_hold[..] + career).sorted_by(notice => notice.received)
  expect compare(arrivals, short_policy).differences.map(found => found.reused)
    == [ReusedName { username: "jsmith", former_owner: "a", reason: :records_hold }]
}

// Each run of days for the person, with the reused name that's blamed on the old module.
fn blame(person: Id, arrivals: [Notice]) -> List<(Day, Effect, ReusedName?)> {
  compare(arrivals.sorted_by(notice => notice.received), short_policy).differences
    .filter(found => found.person == person)
    .map(found => (found.period.first, found.effect(), found.reused))
}

const held_for_a = ReusedName { username: "jsmith", former_owner: "a", reason: :records_hold }

test "a name that was free by the day that the old module gave it isn't called reused" {
  // Only the old module deletes b's account, and it gives b jsmith after the waiting is over.
  expect blame("b", [
    sent(0, "a", "E", job(0, 4)),
    sent(20, "b", "E1", job(20, 24)),
    sent(25, "b", "E2", job(50, none)),
  ]) == [(35, :account_missing, none), (50, :other_name, none)]
}

test "a name that was reserved by the day that the old module gave it is called reused" {
  // Only the old module deletes b's account, and it gives b jsmith while a is on hold.
  expect blame("b", [
    sent(0, "a", "E", job(0, 4)),
    sent(1, "b", "E1", job(1, 24)),
    sent(16, "a", "H", hold(16, none)),
    sent(25, "b", "E2", job(50, none)),
  ]) == [(35, :account_missing, none), (50, :name_reused, held_for_a)]
}

test "a name is reserved while a hold keeps its owner's account" {
  // The old module deletes a's account when the first of the two holds ends.
  expect blame("b", [
    sent(0, "a", "E", job(0, 4)),
    sent(1, "a", "H1", hold(1, 8)),
    sent(1, "a", "H2", hold(1, none)),
    sent(40, "b", "E", job(40, none)),
  ]) == [(40, :name_reused, held_for_a)]
}

// Going by the notices received by the day, and of each record by the one that was written last.
fn is_on_hold(person: Id, day: Int, arrivals: [Notice]) -> Bool {
  mine = arrivals.filter(notice => notice.person == person and notice.received <= day)
  var latest = Map<Id, notices.Content>()
  for notice in mine.sorted_by(notice => notice.written) { latest[notice.record] = notice.content }
  latest.any((_, content) => content is :hold(period) and day <= (period.last else day))
}

// A slow model of who is to be named if the old module gives the person the name on that day. It
// looks at each earlier day.
fn former_owner(
  person: Id,
  username: Username,
  day: Int,
  arrivals: [Notice],
  policy: Policy,
  steps: [Step],
  decisions: [Decision],
) -> ReusedName? {
  // The one who had the name last comes first.
  var seen = Set<Id>(), found = List<ReusedName>()
  for earlier in reverse 0..day {
    for owner in ["ann", "bob", "cy"] {
      had = lookup.by_old(steps, owner, earlier)
      if owner == person or seen.has(owner) or had?.username != username { continue }
      seen.add(owner)

      held = ReusedName { username, former_owner: owner, reason: :records_hold }
      if is_on_hold(owner, day, arrivals) { found.push(held) }

      if lookup.account(decisions, owner, earlier) is none { continue }
      mine = decisions.filter(made => made.person == owner and made.day <= day)
      match mine.first_where(made => made.day > earlier and made.account is none) {
        none => found.push(ReusedName { ..held, reason: :still_owned })
        some(deletion) => if day - deletion.day <= policy.waiting_days {
          found.push(ReusedName { ..held, reason: :waiting_period })
        }
      }
    }
  }

  found.first_where(cause => cause.reason == :records_hold)
    else found.first_where(cause => cause.reason == :still_owned)
    else found.first()
}

fn expect_right_owners(arrivals: [Notice], policy: Policy, changeover_day: Day?) {
  steps = OldModule.run(arrivals, policy, quiet_day(arrivals))
  changeover = changeover_day.map(day => Changeover(arrivals, policy, day))
  decisions = replay.decide(arrivals, policy, changeover)
  for found in compare(arrivals, policy, changeover_day).differences {
    var expected: ReusedName? = none
    if found.by_old is some(has) and found.by_new?.username != has.username {
      var given: Int = found.period.first
      while lookup.by_old(steps, found.person, given - 1)?.username == has.username { given -= 1 }

      expected = former_owner(found.person, has.username, given, arrivals, policy, steps, decisions)
    }

    expect found.reused == expected
  }
}

test "the old module is blamed for a name exactly if it was reserved on the day it was given" (
  drawn: List<Drawn>,
  retention_days: Few,
  waiting_days: Few,
) {
  arrivals = arrivals_of(drawn)
  for changeover_day in changeover_days(arrivals) {
    expect_right_owners(arrivals, Policy { retention_days, waiting_days }, changeover_day)
  }
}

test "the right owner is named when a name passes through many hands" (
  stints: List<Stint>,
  waiting_days: Few,
) {
  arrivals = arrivals_in_turn(stints, waiting_days)
  for changeover_day in changeover_days(arrivals) {
    expect_right_owners(arrivals, Policy { retention_days: 0, waiting_days }, changeover_day)
  }
}

test "before a changeover, a former owner's account is the old module's" {
  // On day 11 the old module deletes a's jsmith, and may open jsmith2. Later it leaves b's open.
  arrivals = [
    sent(0, "a", "C", job(0, 0)),
    sent(0, "a", "E", job(0, none)),
    sent(11, "a", "F", each(job(11, none), :withdrawal)),
    sent(40, "b", "C", job(40, 45)),
    sent(41, "b", "S", suspension(41, 47)),
  ]
  for (changeover_day, reason) in [(0, some(reuse.Reason.still_owned)), (50, none)] {
    found = compare(arrivals, short_policy, changeover_day).differences.last()
    expect found?.by_old?.username == "jsmith" and found?.by_new is none
    expect found?.reused?.reason == reason
  }
}

test "a difference gives the old module's latest step by its first day" {
  arrivals = [
    sent(0, "a", "C", job(0, 10)),
    sent(5, "a", "E", job(8, 30)),
    sent(40, "a", "F", job(40, none)),
  ]
  expect compare(arrivals, short_policy).differences
      .map(found => (found.period.first, found.old_cause))
    == [(11, "C ended"), (21, "retention ran out"), (31, "retention ran out"), (40, "F began")]
}

test "people are listed by id, and each one's differences by day" {
  arrivals = ["b", "a"].flat_map(person => [
    sent(0, person, "C", job(0, 10)),
    sent(0, person, "E", job(8, none)),
  ])
  expect effects(arrivals).map(found => (found.0, found.1))
    == [("a", 11), ("a", 21), ("b", 11), ("b", 21)]
}
