fn take_all(edit agenda: Agenda, end: Int) -> List<(Day, Id)> {
  var taken = List<(Day, Id)>()
  while agenda.take_before(end) is some(due) { taken.push((due.day, due.person)) }
  taken
}

test "appointments come once each, by day, and then by who was heard of first" {
  var agenda = Agenda.new()
  agenda.add("zoe", 9)
  agenda.add("al", 5)
  agenda.add("al", 3)
  agenda.add("zoe", 5)
  agenda.add("al", 5)
  expect agenda.next_day() == 3 and agenda.people_through(5) == ["al", "zoe", "al"]
  expect take_all(edit agenda, 9) == [(3, "al"), (5, "zoe"), (5, "al")]
  expect take_all(edit agenda, 10) == [(9, "zoe")]
  expect agenda.next_day() is none
}
