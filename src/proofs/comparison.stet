// Why a person's timelines say what the two whole runs do.
part of comparison

spec fn History.is_about(self, person: Id) -> Bool {
  @steps.all(step => step.person == person) and @decisions.all(made => made.person == person)
}

// Each person's history has only their own changes, and says what the whole lists do about them.
spec fn are_histories_of(
  histories: Map<Id, History>,
  steps: [Step],
  decisions: [Decision],
) -> Bool {
  every person: Id {
    match histories.get(person) {
      some(history) => history.is_about(person) and every day: Day {
        old_standing(history.steps, person, day) == old_standing(steps, person, day)
          and rules.account_on(history.decisions, person, day)
            == rules.account_on(decisions, person, day)
      }
      none => every day: Day {
        old_standing(steps, person, day) is none
          and rules.account_on(decisions, person, day) is none
      }
    }
  }
}

proof fn old_timeline_agrees(changes: [Change], steps: [Step], person: Id, day: Day) {
  require changes.size == steps.size
  require every at, step in steps {
    step.person == person and changes[at].day == step.day and changes[at].standing == step.standing
  }

  claim timeline.standing_after(changes, day) == old_standing(steps, person, day)

  if steps.size > 0 {
    old_timeline_agrees(changes[..steps.size - 1], steps[..steps.size - 1], person, day)
  }
}

proof fn new_timeline_agrees(changes: [Change], decisions: [Decision], person: Id, day: Day) {
  require changes.size == decisions.size
  require every at, made in decisions {
    made.person == person
      and changes[at].day == made.day
      and changes[at].standing
        == made.account.map(has => Standing { username: has.username, status: has.status })
  }

  claim timeline.standing_after(changes, day) == new_standing(decisions, person, day)

  if decisions.size > 0 {
    new_timeline_agrees(changes[..decisions.size - 1], decisions[..decisions.size - 1], person, day)
  }
}
