// What each of the two systems did to one person's account.
part proofs/histories

import ./accounts { Standing }
import ./notices { Day, Id, Notice }
import ./old_module { Step }
import ./replay { Decision }
import ./rules { new_standing, old_standing }
import ./timeline { Change, Timeline }

pub data History { steps: List<Step> = [], decisions: List<Decision> = [] }

pub spec fn History.is_about(self, person: Id) -> Bool {
  @steps.all(step => step.person == person) and @decisions.all(made => made.person == person)
}

// Each person's history has only their own changes, and says what the whole lists do about them.
pub spec fn are_histories_of(
  histories: Map<Id, History>,
  steps: [Step],
  decisions: [Decision],
) -> Bool {
  every person: Id {
    match histories.get(person) {
      some(history) => history.is_about(person) and every day: Day {
        old_standing(history.steps, person, day) == old_standing(steps, person, day)
          and rules.account_on(history.decisions, person, day)
            == rules.account_on(decisions, person, day)
      }
      none => every day: Day {
        old_standing(steps, person, day) is none
          and rules.account_on(decisions, person, day) is none
      }
    }
  }
}

pub fn histories_of(
  arrivals: [Notice],
  take steps: List<Step>,
  take decisions: List<Decision>,
) -> Map<Id, History> {
  claim are_histories_of(result, old steps, old decisions)

  var histories = Map<Id, History>()
  for notice in arrivals {
    invariant are_histories_of(histories, [], [])

    _ = histories.get_or_insert(notice.person, History {})
  }

  for at, step in take steps {
    invariant are_histories_of(histories, (old steps)[..at], [])

    histories[step.person].steps.push(step)
  }

  for at, decision in take decisions {
    invariant are_histories_of(histories, old steps, (old decisions)[..at])

    histories[decision.person].decisions.push(decision)
  }

  histories
}

pub fn History.by_old(self, person: Id) -> Timeline {
  proved require @is_about(person)
  claim every day: Day {
    timeline.standing_after(result.changes, day) == old_standing(@steps, person, day)
  } by {
    old_timeline_agrees(result.changes, @steps, person, day)
  }

  Timeline { changes: @steps.map(step => Change { day: step.day, standing: step.standing }) }
}

pub fn History.by_new(self, person: Id) -> Timeline {
  proved require @is_about(person)
  claim every day: Day {
    timeline.standing_after(result.changes, day) == new_standing(@decisions, person, day)
  } by {
    new_timeline_agrees(result.changes, @decisions, person, day)
  }

  Timeline { changes: @decisions.map(made => Change { day: made.day, standing: made.standing() }) }
}
