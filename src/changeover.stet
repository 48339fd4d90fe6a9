// The day on which the new rules take over, and the real history that they start from. Where
// a changeover or its day is none, the new rules have always been in charge.
import ./accounts { Policy }
import ./notices { Day, Id, Notice }
import ./old_module { OldModule, Step }
import ./rules { old_standing }

pub type Changeover {
  pub readonly day: Day,
  pub readonly past: List<Step>,  // of the old module's earlier steps, each person's last of a day
}
  claim every step in @past { step.day < @day }
  claim are_in_order(@past)

// Steps come in order of day, with at most one for a person on a day.
pub spec fn are_in_order(steps: [Step]) -> Bool {
  every at, step in steps {
    every earlier in 0..at {
      steps[earlier].day < step.day
        or (steps[earlier].day == step.day and steps[earlier].person != step.person)
    }
  }
}

// The steps that are kept leave every account as it stood at the end of each earlier day.
pub spec fn Changeover.follows(self, steps: [Step]) -> Bool {
  every person: Id {
    every day: Day {
      if day < @day {
        old_standing(@past, person, day) == old_standing(steps, person, day)
      }
    }
  }
}

// Runs the old module through the eve of the day.
pub fn Changeover.new(arrivals: [Notice], policy: Policy, day: Day) -> Changeover {
  claim result.day == day
  claim day == notices.start_of_calendar
    or any OldModule.run(given, used, eve) returned steps {
      given == arrivals and used == policy and eve == day - 1 and result.follows(steps)
    }

  eve = Day.of(day - 1) else return Changeover { day, past: [] }
  Changeover.of(OldModule.run(arrivals, policy, eve), day)
}

// The steps may go on past the eve.
pub fn Changeover.of(steps: [Step], day: Day) -> Changeover {
  require every at in 1..steps.size { steps[at - 1].day <= steps[at].day }
  claim result.day == day and result.follows(steps)

  var last_of_day = Map<(Id, Day), Size>()
  for at, step in steps {
    invariant every key, last in last_of_day {
      last < at and steps[last].person == key.0 and steps[last].day == key.1
    }

    invariant every done in 0..at {
      if steps[done].day < day {
        last_of_day.get((steps[done].person, steps[done].day)) is some(last) and done <= last
      }
    }

    if step.day < day { last_of_day[(step.person, step.day)] = at }
  }

  var past = List<Step>()
  for at, step in steps {
    invariant every kept in past {
      kept.day < day
        and last_of_day.get((kept.person, kept.day)) is some(last)
        and last < at
        and kept.day <= steps[at - 1].day
    }

    // A step is only left out if one that overrides it is still to come.
    invariant every person: Id {
      every earlier: Day {
        day <= earlier
          or old_standing(past, person, earlier) == old_standing(steps[..at], person, earlier)
          or any next in at..steps.size {
            steps[next].person == person and steps[next].day <= earlier
          }
      }
    }

    if step.day < day and last_of_day[(step.person, step.day)] == at { past.push(step) }
  }

  Changeover { day, past }
}
