test "a name is reserved until everybody else's waiting and holds are over" {
  var reservations = Reservations.new(20)
  reservations.add("a", "jsmith", 0)
  expect reservations.against("a", "jsmith") is none
  expect reservations.against("b", "jsmith2") is none

  reservations.add("b", "jsmith", 30)
  reservations.add("a", "jsmith", 60)
  expect ["a", "b", "c"].map(person => reservations.against(person, "jsmith")) == [50, 80, 80]

  reservations.set_hold("b", 99)
  expect ["a", "b", "c"].map(person => reservations.against(person, "jsmith")) == [99, 80, 99]
}

test "a hold covers names that are lost before or after it arrives, until it's lifted" {
  var reservations = Reservations.new(20)
  reservations.add("a", "jsmith", 0)
  reservations.set_hold("a", 99)
  reservations.add("a", "jjones", 10)
  expect reservations.against("b", each("jsmith", "jjones")) == 99

  reservations.set_hold("a", 25)
  expect ["jsmith", "jjones"].map(name => reservations.against("b", name)) == [25, 30]

  reservations.set_hold("a", none)
  expect ["jsmith", "jjones"].map(name => reservations.against("b", name)) == [20, 30]
}
