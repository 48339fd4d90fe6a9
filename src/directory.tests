import ./old_module { OldModule }
import ./samples { hold, job, leaver, sent, short_policy, suspension }
import ./usernames { NoFreeName }

// Reviews everybody on every day up to `last_day`.
fn directory_on(last_day: Day, arrivals: [Notice]) -> Directory {
  var directory = Directory.new(short_policy)
  for day in 0..=last_day {
    for notice in arrivals {
      if notice.received == day { directory.receive(notice) }
    }

    people = directory.people.keys()
    directory.name_returners(people, day, is_changeover: false)
    for person in people { directory.review(person, day) }
  }

  directory
}

test "a contractor who becomes an employee stays active" {
  arrivals = [sent(0, "a", "C", job(2, 10)), sent(5, "a", "E", job(each(8, 11), none))]
  expect directory_on(1, arrivals).accounts.is_empty()
  expect directory_on(15, arrivals).accounts["a"]
    == Account { username: "jsmith", opened: 2, status: :active, since: 2 }
}

test "a suspension lasts until the last one is over, and its end reopens nothing" {
  arrivals = [
    sent(0, "a", "E", job(0, 9)),
    sent(0, "a", "S1", suspension(0, 3)),
    sent(0, "a", "S2", suspension(2, 5)),
    sent(0, "a", "S3", suspension(8, 12)),
  ]
  expect [0, 4, 6, 8, 10, 13].map(day => directory_on(day, arrivals).accounts["a"].status)
    == [:suspended, :suspended, :active, :suspended, :retained, :retained]
}

test "a returning person gets their account back, and a namesake doesn't" {
  accounts = directory_on(9, [
    sent(0, "a", "E1", job(0, 2)),
    sent(5, "b", "E", job(5, none)),
    sent(9, "a", "E2", :engagement(notices.Period { first: 9, last: none }, "Jo Jones")),
  ]).accounts
  expect accounts["a"] == Account { username: "jsmith", opened: 0, status: :active, since: 9 }
  expect accounts["b"].username == "jsmith2"
}

test "a module that only proposes a taken name is reported" {
  for _ in 0..5 { OldModule.propose_username.answer_next("same") }
  expect directory_on(0, [
    sent(0, "a", "E", job(0, 5)),
    sent(0, "b", "E", job(0, 5)),
  ]) fails NoFreeName { person: "b" }
}

// The first day on which "a", who had an account on day 0, has none.
fn deletion_day(arrivals: [Notice]) -> Day? {
  for day in 0..100 {
    if not directory_on(day, arrivals).accounts.has("a") { return day }
  }

  none
}

test "an account is deleted when its retention is over" { expect deletion_day([leaver]) == 15 }

test "retention runs from the end of the job, and not from the start of a suspension" {
  expect deletion_day([leaver, sent(1, "a", "S", suspension(1, each(none, some(8))))]) == 15
}

test "a late notice never shortens retention" {
  stayer = sent(0, "a", "E", job(0, none))
  expect deletion_day([stayer, sent(50, "a", "E", each(job(0, 4), :withdrawal))]) == 60
  expect deletion_day([leaver, sent(12, "a", "E", job(0, 9))]) == 20
}

test "an account is kept for somebody who is due back" {
  offer = sent(15, "a", "E2", job(40, none))
  expect deletion_day([leaver, offer]) is none
  expect deletion_day([leaver, offer, sent(30, "a", "E2", :withdrawal)]) == 30
}

test "an account is kept until its last hold is over" {
  expect deletion_day([leaver, sent(1, "a", "H1", hold(1, 20)), sent(2, "a", "H2", hold(25, 30))])
    == 31
}

fn newcomer(day: Day, earlier: [Notice]) -> Account {
  directory_on(day, earlier + [sent(day, "z", "E", job(day, none))]).accounts["z"]
}

test "a name is reserved to the last day of its waiting period" {
  expect newcomer(each(14, 15, 35), [leaver]).username == "jsmith2"
  expect newcomer(36, [leaver]).username == "jsmith"
}

test "a hold reserves a name even if it arrives after the waiting period" {
  held = [leaver, sent(40, "a", "H", hold(0, 50))]
  expect newcomer(each(40, 50), held).username == "jsmith2"
  expect newcomer(51, held).username == "jsmith"
}

test "a hold on any former owner reserves the name" {
  earlier = [leaver, sent(36, "b", "E", job(36, 36)), sent(40, "a", "H", hold(40, none))]
  expect directory_on(40, earlier).accounts["b"].username == "jsmith"
  expect newcomer(90, earlier).username == "jsmith2"
}

test "somebody who returns after deletion gets a new account, and can have their own name" {
  arrivals = [leaver, sent(16, "a", "H", hold(16, none)), sent(20, "a", "E2", job(20, none))]
  expect directory_on(20, arrivals).accounts["a"]
    == Account { username: "jsmith", opened: 20, status: :active, since: 20 }
}

test "somebody who returns after deletion under a new name gets their last username" {
  arrivals = [leaver, sent(20, "a", "E2", job(20, none, "Jo Jones"))]
  expect directory_on(20, arrivals).accounts["a"].username == "jsmith"
}

test "a returner whose name is taken chooses before a newcomer who was heard of first" {
  accounts = directory_on(50, [
    sent(0, "z", "E", job(50, none)),
    leaver,
    sent(40, "b", "E", job(40, none)),
    sent(50, "a", "E2", job(50, none)),
  ]).accounts
  expect accounts["a"].username == "jsmith2" and accounts["z"].username == "jsmith3"
}
