// Runs the same notices through the old module and the new rules, and says where they part.
import ./accounts { Policy, Standing, Status, Username }
import ./changeover { Changeover }
import ./histories { History, histories_of }
import ./notices { Day, Id, Notice, Period }
import ./old_module { OldModule, Step }
import ./replay { Decision }
import ./reuse { Register, ReusedName }
import ./rules { Runs, new_standing, old_standing }
import ./timeline { Mismatch }

// A run of days on each of which the two systems give a person the same two different things.
pub data Difference {
  person: Id,
  period: Period,
  by_old: Standing?,
  by_new: Standing?,
  old_cause: Text?,     // the old module's latest step for this person
  reused: ReusedName?,  // why the old module shouldn't have given them its username
}

pub data Comparison {
  people: Size,
  differences: List<Difference>,  // by person, and then by day
  last_change: Day?,              // after this, both systems leave every account as it is
}

// What the old module does wrong, if the new rules are right.
pub table Effect    | title: Str {
  locked_out        | "locked out"
  suspension_missed | "suspension missed"
  left_open         | "left open"
  account_missing   | "account missing"
  account_left_over | "account left over"
  wrong_reason      | "off for another reason"
  name_reused       | "reserved name reused"
  other_name        | "other username"
}

// This is none if the statuses are the same.
table status_effect(by_old: Status?, by_new: Status?) -> Effect? {
  some(:active)    | some(:active)    => none
  _                | some(:active)    => :locked_out
  some(:active)    | some(:suspended) => :suspension_missed
  some(:active)    | _                => :left_open
  none             | none             => none
  none             | _                => :account_missing
  _                | none             => :account_left_over
  some(:suspended) | some(:suspended) => none
  some(:retained)  | some(:retained)  => none
  _                | _                => :wrong_reason
}

pub fn Difference.effect(self) -> Effect {
  spec was = @by_old?.status
  spec now = @by_new?.status
  claim match result {
    :locked_out => was != :active and now == :active
    :suspension_missed => was == :active and now == :suspended
    :left_open => was == :active and (now is none or now == :retained)
    :account_missing => was is none and now is some(:suspended | :retained)
    :account_left_over => was is some(:suspended | :retained) and now is none
    :wrong_reason =>
      (was == :suspended and now == :retained) or (was == :retained and now == :suspended)
    :name_reused => was == now and @reused is not none
    :other_name => was == now and @reused is none
  }

  status_effect(@by_old?.status, @by_new?.status)
    else if @reused is none { :other_name } else { :name_reused }
}

// The list covers this day, and says the same of it as `found` does.
spec fn lists(differences: [Difference], found: Difference, day: Day) -> Bool {
  any listed in differences {
    listed.period.covers(day) and listed == Difference { ..found, period: listed.period }
  }
}

// Leaves out everything after the day.
pub fn Comparison.cut_off(edit self, last_day: Day) {
  // No day up to and including the last is lost.
  claim every found in old @differences {
    every day: Day {
      if found.period.covers(day) and day <= last_day { lists(@differences, found, day) }
    }
  }

  // No later day is left, and none is added.
  claim every found in @differences {
    every day: Day {
      if found.period.covers(day) { day <= last_day and lists(old @differences, found, day) }
    }
  }

  @differences.retain(found => found.period.first <= last_day)
  for edit found in @differences {
    if found.period.covers(last_day) { found.period.last = last_day }
  }
}

// After a changeover, the old module carries on as if the new rules hadn't taken over.
pub fn compare(arrivals: [Notice], policy: Policy, changeover_day: Day? = none) -> Comparison {
  // Both systems get the same notices and policy, and the answer is about what they returned.
  claim if succeeds {
    any OldModule.run(old_arrivals, old_policy, last_day) returned steps {
      any replay.decide(new_arrivals, new_policy, changeover) returned decisions {
        old_arrivals == arrivals
          and old_policy == policy
          and last_day == notices.end_of_calendar
          and new_arrivals == arrivals
          and new_policy == policy
          and changeover?.day == changeover_day
          and (if changeover_day is some(day) { rules.follows_until(day, steps, decisions) })
          and rules.lists_every_difference(result.differences, steps, decisions)
          and every found in result.differences {
            rules.is_real(found, steps, decisions)
              and (if changeover_day is some(day) { day <= found.period.first })
              and rules.names_real_owner(found, steps)
              and Runs { arrivals, policy, steps, decisions }.explains_name(found)
          }
      }
    }
  }

  steps = OldModule.run(arrivals, policy, notices.end_of_calendar)
  decisions = replay.decide(arrivals, policy, changeover_day.map(day => Changeover.of(steps, day)))
  compare_runs(arrivals, policy, steps, decisions)
}

fn compare_runs(
  arrivals: [Notice],
  policy: Policy,
  take steps: List<Step>,
  take decisions: List<Decision>,
) -> Comparison {
  spec runs = Runs { arrivals, policy, steps: old steps, decisions: old decisions }
  claim rules.lists_every_difference(result.differences, old steps, old decisions)
  claim every found in result.differences { rules.is_real(found, old steps, old decisions) }
  claim every found in result.differences { runs.explains_name(found) }
  claim every found in result.differences { rules.names_real_owner(found, old steps) } by {
    rules.owner_is_real(runs, found)
  }

  last_change = last_change_in(steps, decisions)
  histories = histories_of(arrivals, steps, decisions)
  register = Register.of(arrivals, policy, histories, proof_only(runs))
  var differences = List<Difference>()
  for person, history in histories {
    invariant every found in differences { rules.is_real(found, old steps, old decisions) }
    invariant every found in differences { runs.explains_name(found) }
    invariant every done: Id {
      every day: Day {
        if not _rest.has(done)
            and old_standing(old steps, done, day) != new_standing(old decisions, done, day) {
          any found in differences { found.person == done and found.period.covers(day) }
        }
      }
    }

    differences.append(differences_in(history, person, register))
  }

  differences.sort_by(found => found.person[..])
  Comparison { people: histories.size, differences, last_change }
}

fn last_change_in(steps: [Step], decisions: [Decision]) -> Day? {
  claim match result {
    some(last) => steps.all(step => step.day <= last)
      and decisions.all(made => made.day <= last)
      and (steps.any(step => step.day == last) or decisions.any(made => made.day == last))
    none => steps.is_empty() and decisions.is_empty()
  }

  (steps.map(step => step.day) + decisions.map(made => made.day)).max()
}

fn differences_in(history: History, person: Id, register: Register) -> List<Difference> {
  proved require history.is_about(person)
  claim every found in result {
    found.person == person and rules.is_real(found, history.steps, history.decisions)
  }

  claim every found in result {
    if rules.is_real(found, register.runs.steps, register.runs.decisions) {
      register.runs.explains_name(found)
    }
  }

  claim every day: Day {
    if old_standing(history.steps, person, day) != new_standing(history.decisions, person, day) {
      any found in result { found.period.covers(day) }
    }
  }

  timeline.mismatches(history.by_old(person), history.by_new(person))
    .map(mismatch => explain(history, person, mismatch, register))
}

fn explain(history: History, person: Id, mismatch: Mismatch, register: Register) -> Difference {
  // Nobody is named as a former owner unless it's of the username that the old module gave.
  claim if result.reused is some(reused) { result.by_old?.username == reused.username }
  claim if mismatch.by_old == old_standing(register.runs.steps, person, mismatch.period.first) {
    register.runs.explains_name(result)
  }

  day = mismatch.period.first
  Difference {
    person,
    period: mismatch.period,
    by_old: mismatch.by_old,
    by_new: mismatch.by_new,
    old_cause: history.steps.last_where(step => step.day <= day)?.cause,
    reused: if mismatch.by_old is some(has) and mismatch.by_new?.username != has.username {
      register.find_reuse(has.username, person, register.day_given(person, day))
    } else {
      none
    },
  }
}
