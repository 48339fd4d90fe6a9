import ./lookup
import ./old_module { OldModule }
import ./samples { Drawn, Few, Offset, arrivals_of, job, last_arrival, sent, suspension }

test "an account that was left open is deleted at once if there's no retention" {
  offer = Notice { ..sent(0, "a", "E", job(2, none)), received: 2 }
  arrivals = [sent(1, "a", "E", :withdrawal), offer, sent(3, "a", "S", suspension(3, each(3, 20)))]
  policy = Policy { retention_days: 0, waiting_days: 0 }
  items = draw_up(arrivals, policy, Changeover(arrivals, policy, 9))
  expect items.map(item => item.action()) == [:delete]
}

test "each account that differs from the old module's on the eve is listed once, and no other" (
  drawn: List<Drawn>,
  offset: Offset,
  retention_days: Few,
  waiting_days: Few,
) {
  arrivals = arrivals_of(drawn)
  policy = Policy { retention_days, waiting_days }
  day = last_arrival(drawn) + offset
  changeover = Changeover(arrivals, policy, day)
  steps = OldModule.run(arrivals, policy, day - 1)
  decisions = replay.decide(arrivals, policy, changeover)
  var expected = List<Item>()
  for person in ["ann", "bob", "cy"] {
    var before: Standing? = none, last: Username? = none
    for earlier in 0..day {
      before = lookup.by_old(steps, person, earlier)
      if before is some(had) { last = had.username }
    }

    after = lookup.by_new(decisions, person, day)
    formerly = if before is none and after?.username != last { last } else { none }
    if after != before { expected.push(Item { person, before, after, formerly }) }
  }

  expect draw_up(arrivals, policy, changeover)
    == Action.all.flat_map(action => expected.filter(item => item.action() == action))
}
