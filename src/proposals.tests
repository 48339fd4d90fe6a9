fn Proposals.smiths(edit self, count: Size, day: Day) -> List<Username> {
  var names = List<Username>()
  for _ in 0..count { names.push(@take_next("jsmith", "Jo Smith", day)) }
  names
}

test "a proposal is offered in Go's order, and not again until it's put back" {
  var proposals = Proposals.new()
  expect ["Jo Smith", "Jan Smith", "Jo Smith"].map(name => proposals.take_next("jsmith", name, 0))
    == ["jsmith", "jsmith2", "jsmith3"]

  proposals.put_back("jsmith3")
  proposals.put_back("jsmith2")
  expect proposals.take_next("jjones", "Jo Jones", 0) == "jjones"
  expect proposals.smiths(3, day: 0) == ["jsmith2", "jsmith3", "jsmith4"]
}

test "a proposal that's set aside comes back after its last day" {
  var proposals = Proposals.new()
  expect proposals.smiths(2, day: 0) == ["jsmith", "jsmith2"]

  proposals.put_back_after(5, "jsmith")
  proposals.put_back_after(4, "jsmith2")
  expect proposals.smiths(1, day: 4) == ["jsmith3"]
  expect proposals.smiths(3, day: 6) == ["jsmith", "jsmith2", "jsmith4"]
}
