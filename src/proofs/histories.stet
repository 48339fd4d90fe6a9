// Why a person's timelines say what the two whole runs do.
part of histories

proof fn old_timeline_agrees(changes: [Change], steps: [Step], person: Id, day: Day) {
  require changes.size == steps.size
  require every at, step in steps {
    step.person == person and changes[at].day == step.day and changes[at].standing == step.standing
  }

  claim timeline.standing_after(changes, day) == old_standing(steps, person, day)

  if steps.size > 0 {
    old_timeline_agrees(changes[..steps.size - 1], steps[..steps.size - 1], person, day)
  }
}

proof fn new_timeline_agrees(changes: [Change], decisions: [Decision], person: Id, day: Day) {
  require changes.size == decisions.size
  require every at, made in decisions {
    made.person == person
      and changes[at].day == made.day
      and changes[at].standing
        == made.account.map(has => Standing { username: has.username, status: has.status })
  }

  claim timeline.standing_after(changes, day) == new_standing(decisions, person, day)

  if decisions.size > 0 {
    new_timeline_agrees(changes[..decisions.size - 1], decisions[..decisions.size - 1], person, day)
  }
}
