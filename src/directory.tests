import ./samples { job, sent, short_policy, suspension }

// Reviews everybody on every day up to `last_day`.
fn directory_on(last_day: Day, arrivals: [Notice]) -> Directory {
  var directory = Directory.new(short_policy)
  for day in 0..=last_day {
    for notice in arrivals {
      if notice.received == day { directory.receive(notice) }
    }

    for person in directory.people.keys() { directory.review(person, day) }
  }

  directory
}

test "a contractor who becomes an employee stays active" {
  arrivals = [sent(0, "a", "C", job(2, 10)), sent(5, "a", "E", job(each(8, 11), none))]
  expect directory_on(1, arrivals).accounts.is_empty()
  expect directory_on(15, arrivals).accounts["a"]
    == Account { username: "jsmith", opened: 2, status: :active, since: 2 }
}

test "a suspension lasts until the last one is over, and its end reopens nothing" {
  arrivals = [
    sent(0, "a", "E", job(0, 9)),
    sent(0, "a", "S1", suspension(0, 3)),
    sent(0, "a", "S2", suspension(2, 5)),
    sent(0, "a", "S3", suspension(8, 12)),
  ]
  expect [0, 4, 6, 8, 10, 13].map(day => directory_on(day, arrivals).accounts["a"].status)
    == [:suspended, :suspended, :active, :suspended, :retained, :retained]
}

test "a returning person gets their account back, and a namesake doesn't" {
  accounts = directory_on(9, [
    sent(0, "a", "E1", job(0, 2)),
    sent(5, "b", "E", job(5, none)),
    sent(9, "a", "E2", :engagement(notices.Period { first: 9, last: none }, "Jo Jones")),
  ]).accounts
  expect accounts["a"] == Account { username: "jsmith", opened: 0, status: :active, since: 9 }
  expect accounts["b"].username == "jsmith2"
}

test "a module that only proposes a taken name is reported" {
  for _ in 0..3 { OldModule.propose_username.answer_next("same") }
  expect directory_on(0, [
    sent(0, "a", "E", job(0, 5)),
    sent(0, "b", "E", job(0, 5)),
  ]) fails NoFreeName { person: "b" }
}
