test "a proposal is offered, in Go's order, only while nobody has it" {
  var proposals = Proposals.new()
  names = ["Jo Smith", "Jan Smith", "Jo Smith"].map(name => proposals.ask("jsmith", name))
  expect names == ["jsmith", "jsmith2", "jsmith3"]
  expect proposals.first_unused("jsmith", _ => true) == "jsmith"
  expect proposals.first_unused("jjones", _ => true) is none

  for name in names { proposals.mark_used(name) }
  expect proposals.first_unused("jsmith", _ => true) is none

  proposals.mark_unused("jsmith3")
  proposals.mark_unused("jsmith2")
  expect proposals.first_unused("jsmith", _ => true) == "jsmith2"
  expect proposals.first_unused("jsmith", name => name != "jsmith2") == "jsmith3"
}
