// Runs notices through the new rules. It visits only the days on which something can change, so a
// date far in the future costs nothing.
part proofs/replay

import ./accounts { Policy, Standing, Username }
import ./agenda { Agenda, Appointment }
import ./changeover { Changeover }
import ./directory { Account, Directory }
import ./notices { Day, Id, Notice }
import ./old_module { Step }
import ./records
import ./rules { account_on, version_on }
import ./usernames { DeletedAccount }

// What a person has from this day on. With no account, theirs was deleted.
pub data Decision {
  day: Day,
  person: Id,
  account: Account?,
  last_username: Username?,  // of their most recently deleted account, counting one deleted today
}

pub fn Decision.standing(self) -> Standing? {
  @account.map(has => Standing { username: has.username, status: has.status })
}

type Replay {
  directory: Directory,
  changeover_day: Day,  // the first that the new rules decide
  agenda: Agenda = Agenda.new(),
  decisions: List<Decision> = [],
  heard: ProofOnly<List<Notice>> = proof_only([]),
  inherited: ProofOnly<List<Step>> = proof_only([]),
}

// Returns every change to an account, in order of day, with at most one for a person on a day.
// Those before the changeover are the old module's.
pub fn decide(
  arrivals: [Notice],
  policy: Policy,
  changeover: read Changeover? = none,
) -> List<Decision> {
  spec changeover_day = changeover?.day else notices.start_of_calendar
  require notices.are_in_arrival_order(arrivals)
  claim if succeeds { rules.are_in_order(result) }
  claim if succeeds and changeover is some(taken) {
    rules.follows_until(taken.day, taken.past, result)
  }

  claim if succeeds {
    every person: Id {
      every day: Day {
        if changeover_day <= day {
          rules.has_right_status(arrivals, result, person, day)
            and rules.keeps_account(arrivals, result, person, day)
            and rules.has_own_username(result, person, day)
            and rules.gets_free_username(arrivals, policy, result, person, day)
            and rules.is_deleted_on_time(arrivals, policy, result, person, day)
        }
      }
    }
  }

  claim if succeeds {
    rules.gives_names_back(arrivals, policy, result, changeover_day)
  }

  claim every person: Id {
    every eve: Day {
      every day: Day {
        if succeeds and changeover is some(taken) and eve == taken.day - 1 and eve <= day {
          rules.is_never_renamed(taken.past, result, person, eve, day)
        }
      }
    }
  } by {
    if changeover is some(taken) { name_lasts(arrivals, taken.past, result, person, eve, day) }
  }

  var replay = Replay.new(policy, changeover?.day)
  known = arrivals.partition_point(notice => notice.received <= replay.changeover_day)
  replay.catch_up(arrivals[..known])
  if changeover is some(taken) { replay.take_over(taken) }

  for at, notice in arrivals[known..] {
    invariant replay.is_sound() and replay.heard == arrivals[..known + at]

    // No day is decided until all of its notices are in.
    invariant replay.last_decided() < max(replay.last_heard(), changeover_day)

    replay.review_before(notice.received)
    replay.receive(notice)
  }

  replay.review_before(Int.max_value())
  replay.decisions
}

// Having always been in charge is like taking over on the calendar's first day, with no past.
fn Replay.new(policy: Policy, changeover_day: Day?) -> Replay {
  claim result.is_sound() and result.is_between_days()

  Replay {
    directory: Directory.new(policy),
    changeover_day: changeover_day else notices.start_of_calendar,
  }
}

// Takes in the notices that were received by the day of the changeover.
fn Replay.catch_up(edit self, known: [Notice]) {
  proved require @is_sound() and @is_between_days() and @heard.is_empty() and @decisions.is_empty()
  proved require notices.are_in_arrival_order(known)
  proved require every notice in known { notice.received <= @changeover_day }
  claim @is_sound() and @is_between_days() and @heard == known and @decisions.is_empty()
  claim @directory.policy == old @directory.policy

  for at, notice in known {
    invariant @is_sound() and @is_between_days() and @heard == known[..at]

    @receive(notice)
  }
}

// Inherits the old module's accounts, ready to decide everybody on the day of the changeover.
fn Replay.take_over(edit self, changeover: Changeover) {
  proved require @is_sound() and @is_between_days()
  proved require @inherited.is_empty() and @decisions.is_empty()
  proved require @changeover_day == changeover.day and @last_heard() <= changeover.day
  claim @is_sound() and @is_between_days() and @last_decided() < changeover.day
  claim @inherited == changeover.past and @directory.policy == old @directory.policy

  for at, step in changeover.past {
    invariant every made in @decisions {
      any done in changeover.past[..at] { done.person == made.person and done.day == made.day }
    }

    @inherit(step)
  }
}

fn Replay.receive(edit self, notice: Notice) {
  proved require @is_sound() and @is_between_days() and @is_ready_for(notice.received)
  claim @is_between_days()
  claim @is_sound() by { prove @knows_deletions() }
  claim @directory.policy == old @directory.policy
  claim @heard == old @heard + [notice]
  claim identical(@decisions, old @decisions)

  @directory.receive(notice)
  @agenda.add(notice.person, max(notice.received, @changeover_day))
  proof one_more_notice(@heard, notice)
  @heard = proof_only(@heard + [notice])
}

fn Replay.inherit(edit self, step: Step) {
  require @directory.people.has(step.person)
  proved require @is_sound() and step.day < @changeover_day and @last_heard() <= @changeover_day
  proved require @is_between_days() and @is_undecided(step.person, step.day)
  claim @is_sound() and @is_between_days()
  claim @directory.policy == old @directory.policy
  claim @inherited == old @inherited + [step]

  Step { day, person, standing, .. } = step
  before: Account? = copy @directory.accounts.get(person)
  @directory.inherit(person, day, standing)
  @record_change(person, day, before)
  @agenda.add(person, @changeover_day)
  @inherited = proof_only(@inherited + [step])
  proof inheriting_is_sound(old self, self, step)
}

fn Replay.review_before(edit self, end: Int) {
  proved require @is_sound() and @last_heard() <= end and @last_decided() < end
  proved require @is_between_days()
  claim if succeeds { @is_sound() and @is_ready_for(end) and @heard == old @heard }
  claim if succeeds { @is_between_days() }
  claim @directory.policy == old @directory.policy

  while @agenda.next_day() is some(day) and day < end { @review_day(day) }
}

// Keeps all of the appointments on the earliest day that has any.
fn Replay.review_day(edit self, day: Day) {
  proved require @is_sound()
    and @is_between_days()
    and @is_ready_for(day)
    and @changeover_day <= day
  claim if succeeds {
    @is_sound() and @is_ready_for(day + 1) and @heard == old @heard
  }

  claim if succeeds { @is_between_days() }
  claim @directory.policy == old @directory.policy

  @name_returners(day)
  spec dawn = self
  loop {
    // No review changes the past, or takes away a name that's promised.
    invariant @is_sound() and @is_during(day) and @continues(dawn, day)

    if not @review_next(day) { break }
  }

  proof promises_were_kept(self, day)
  proof names_came_back(dawn, self, day)
}

// Settles the usernames of those who come back on the day, before anybody is reviewed.
fn Replay.name_returners(edit self, day: Day) {
  proved require @is_sound()
    and @is_between_days()
    and @is_ready_for(day)
    and @changeover_day <= day
  claim if succeeds { @is_sound() and @is_during(day) and @has_offered_names(day) }
  claim identical(self, Replay { ..old self, directory: @directory })
  claim @directory.policy == old @directory.policy

  people = @agenda.people_through(day)
  prove every person: Id {
    if @directory.people.has(person) and @directory.is_returning(person, day) { people.has(person) }
  } by {
    records_agree(self, person, day)
    prove not @has_right_account(person, day)
  }

  @directory.name_returners(people, day, is_changeover: day == @changeover_day)
}

// Keeps the day's next appointment. Returns false if there's none left.
fn Replay.review_next(edit self, day: Day) -> Bool {
  proved require @is_sound() and @is_during(day)
  claim if succeeds {
    @is_sound() and @is_during(day) and @continues(old self, day)
  }

  claim if succeeds { result or @is_ready_for(day + 1) }
  claim @directory.policy == old @directory.policy

  Appointment { person, .. } = @agenda.take_before(day + 1) else return false
  before: Account? = copy @directory.accounts.get(person)
  @directory.review(person, day)
  @record_change(person, day, before)

  next = @directory.next_review(person, day)
  if next is some(due) { @agenda.add(person, due) }
  proof reviewing_is_sound(old self, self, person, day, next)

  true
}

// Adds a decision, if the person's account is no longer as it was.
fn Replay.record_change(edit self, person: Id, day: Day, before: Account?) {
  claim @shows_change(old @decisions, before, person, day)

  account: read Account? = @directory.accounts.get(person)
  if account == before { return }

  last_username = @directory.last_username(person)
  @decisions.push(Decision { day, person, account, last_username })
}
