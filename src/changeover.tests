import ./samples { Drawn, Few, arrivals_of, job, leaver, quiet_day, sent, short_policy }

fn past_of(arrivals: [Notice], day: Day) -> List<Text> {
  Changeover(arrivals, short_policy, day).past.map(step => "{step.day} {step.cause}")
}

test "the past ends with the eve" {
  expect past_of([leaver], each(notices.start_of_calendar, 0)).is_empty()
  expect past_of([leaver], 5) == ["0 E began"]
  expect past_of([leaver], 6) == ["0 E began", "5 E ended"]
}

test "only a person's last step of a day is kept" {
  arrivals = [
    sent(0, "a", "C", job(0, 4)),
    sent(0, "b", "D", job(5, none)),
    sent(0, "a", "E", job(5, none)),
  ]
  expect past_of(arrivals, 6) == ["0 C began", "5 D began", "5 E began"]
}

test "the past is the same whether or not the old module carries on" (
  drawn: List<Drawn>,
  retention_days: Few,
) {
  arrivals = arrivals_of(drawn)
  policy = Policy { retention_days, waiting_days: 2 }
  steps = OldModule.run(arrivals, policy, quiet_day(arrivals))
  for step in steps {
    expect Changeover.of(steps, step.day) == Changeover(arrivals, policy, step.day)
  }
}
