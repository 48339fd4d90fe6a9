import ./old_module { OldModule }
import ./samples { hold, job, leaver, sent, short_policy }
import ./replay

fn reason_on(day: Day, applicant: Id, arrivals: [Notice]) -> Reason? {
  steps = OldModule.run(arrivals, short_policy, notices.end_of_calendar)
  decisions = replay.decide(arrivals, short_policy)
  spec runs = Runs { arrivals, policy: short_policy, steps, decisions }
  people = histories.histories_of(arrivals, steps, decisions)
  Register.of(arrivals, short_policy, people, proof_only(runs))
    .find_reuse("jsmith", applicant, day)?.reason
}

test "a name waits from the day of deletion to the end of the waiting period" {
  expect reason_on(each(15, 35), "z", [leaver]) == :waiting_period
  expect reason_on(14, "z", [leaver]) == :still_owned
  expect reason_on(36, "z", [leaver]) is none
}

test "a hold counts from the day it's received, until it's over or its withdrawal is received" {
  held = [leaver, sent(40, "a", "H", hold(45, 50))]
  expect reason_on(each(40, 50), "z", held) == :records_hold
  expect reason_on(each(39, 51), "z", held) is none

  lifted = held[..] + [sent(43, "a", "H", :withdrawal)]
  expect reason_on(42, "z", lifted) == :records_hold and reason_on(43, "z", lifted) is none
}

test "a hold doesn't reserve a name that its owner hasn't had yet" {
  arrivals = [sent(0, "a", "H", hold(0, none)), sent(0, "a", "E", job(5, none))]
  expect reason_on(5, "z", arrivals) is none and reason_on(6, "z", arrivals) == :records_hold
}

test "a name isn't reserved against its own former owner" {
  expect reason_on(20, "a", [leaver, sent(16, "a", "H", hold(16, none))]) is none
}
