import ./accounts { Status }

fn gets(day: Day, username: Username, status: Status = :active) -> Change {
  Change { day, standing: Standing { username, status } }
}

fn loses(day: Day) -> Change { Change { day, standing: none } }

fn runs(take changes: List<Change>) -> List<(Username, Day, Day?)> {
  Timeline { changes }.tenures().map(had => (had.username, had.period.first, had.period.last))
}

test "a tenure lasts through changes of status, until the name goes" {
  expect runs([gets(0, "a"), gets(3, "a", :retained), loses(5), gets(9, "a")])
    == [("a", 0, 4), ("a", 9, none)]
  expect runs([]).is_empty()
}

test "only the end of each day counts toward a tenure" {
  expect runs([gets(0, "a"), loses(5), gets(5, "b")]) == [("a", 0, 4), ("b", 5, none)]
  expect runs([gets(0, "a"), loses(0)]).is_empty()
}

test "a tenure can reach either end of the calendar" {
  (first, last) = (notices.start_of_calendar, notices.end_of_calendar)
  expect runs([gets(first, "a"), gets(last, "b")]) == [("a", first, last - 1), ("b", last, none)]
}
