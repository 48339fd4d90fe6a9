import ./notices { Period }
import ./samples { job }

fn after(versions: [(Id, Day, Content)]) -> Records {
  var records = Records.new()
  for (record, written, content) in versions {
    records.receive(Notice { received: 99, written, person: "p", record, content })
  }

  records
}

test "the end of a contract leaves an overlapping job alone" {
  records = after([("C", 0, job(10, 20)), ("E", 0, job(18, none))])
  expect not records.is_engaged(9) and records.is_expected(9)
  expect records.engaged_as(each(10, 20, 21)) == "Jo Smith"
}

test "a withdrawal counts whichever notice arrives first" {
  expect not after([("E", 1, job(10, none)), ("E", 2, :withdrawal)]).is_expected(10)
  expect not after([("E", 2, :withdrawal), ("E", 1, job(10, none))]).is_expected(10)
}

test "a withdrawn record can be reinstated, even on the same day" {
  expect after([("E", 2, :withdrawal), ("E", each(2, 3), job(10, none))]).is_engaged(10)
}

test "a suspension applies on its days, and a hold from the time it's known" {
  period = Period { first: 10, last: 20 }
  records = after([("S", 0, :suspension(period)), ("H", 0, :hold(period))])
  expect [9, 10, 20, 21].map(day => records.is_suspended(day)) == [false, true, true, false]
  expect [9, 10, 20, 21].map(day => records.is_held(day)) == [true, true, true, false]
  expect not records.is_engaged(15)
}

test "the name comes from an engagement that covers the day, and of two, from the first heard of" {
  records = after([
    ("C", 5, job(10, 20, "Jo Smith")),
    ("E", 0, job(18, 30, "Jo Jones")),
    ("F", 0, job(0, 8, "Jo Berg")),
  ])
  expect [8, 9, 10, 20, 21, 31].map(day => records.engaged_as(day) else "nobody")
    == ["Jo Berg", "nobody", "Jo Smith", "Jo Smith", "Jo Jones", "nobody"]
}
