// Why `decide` keeps the rules: what's true of a Replay between any two of its steps.
part of replay

spec fn Replay.is_sound(self) -> Bool {
  @mirrors_history()
    and @keeps_the_past()
    and @looks_only_ahead()
    and @knows_since_when()
    and @is_right_until_reviewed()
    and @remembers_owners()
    and @knows_deletions()
    and @has_unique_names()
    and @gave_only_free_names()
}

spec fn Replay.last_heard(self) -> Int { @heard.last()?.received else notices.start_of_calendar }

spec fn Replay.last_decided(self) -> Int {
  if @decisions.last() is some(last) { last.day } else { notices.start_of_calendar - 1 }
}

// The directory holds just what the notices and the decisions so far add up to.
spec fn Replay.mirrors_history(self) -> Bool {
  every person: Id {
    every day: Int {
      (day < @last_decided()
          or account_on(@decisions, person, day) == @directory.accounts.get(person))
        and every record: Id {
          day < @last_heard()
            or version_on(@heard, person, record, day) == @directory.version_of(person, record)
        }
    }
  }
}

spec fn Replay.keeps_the_past(self) -> Bool {
  rules.follows_until(@changeover_day, @inherited, @decisions)
}

// No appointment is in the past, or on a day that has already been decided for its person.
spec fn Replay.looks_only_ahead(self) -> Bool {
  every person: Id {
    every day: Day {
      if @agenda.has(person, day) {
        @last_heard() <= day
          and @changeover_day <= day
          and @last_decided() <= day
          and @directory.people.has(person)
          and account_on(@decisions, person, day - 1) == @directory.accounts.get(person)
          and every made in @decisions { made.person != person or made.day < day }
      }
    }
  } and rules.are_in_order(@decisions)
}

spec fn stands_as(found: Account?, account: Account) -> Bool {
  found is some(had) and had.username == account.username and had.status == account.status
}

// Each account has had its status ever since the day that it says, and no longer.
spec fn Replay.knows_since_when(self) -> Bool {
  every person, account in @directory.accounts {
    account.since <= @last_decided()
      and not stands_as(account_on(@decisions, person, account.since - 1), account)
      and every day: Int {
        day < account.since or stands_as(account_on(@decisions, person, day), account)
      }
  }
}

spec fn Replay.has_right_account(self, person: Id, day: Day) -> Bool {
  rules.has_right_status(@heard, @decisions, person, day)
    and rules.keeps_account(@heard, @decisions, person, day)
    and rules.is_deleted_on_time(@heard, @directory.policy, @decisions, person, day)
}

// If no more notices came, each person's account would be right up to their next appointment.
spec fn Replay.is_right_until_reviewed(self) -> Bool {
  every person: Id {
    every day: Day {
      day < @changeover_day
        or @has_right_account(person, day)
        or any due: Day { due <= day and @agenda.has(person, due) }
    }
  }
}

// The directory knows of everybody who has ever had a name.
spec fn Replay.remembers_owners(self) -> Bool {
  every person: Id {
    every day: Day {
      if account_on(@decisions, person, day) is some(account) {
        @directory.remembers(person, account.username, day)
      }
    }
  }
}

// Each deletion that the directory knows of really happened, and it knows everybody's last.
spec fn Replay.knows_deletions(self) -> Bool {
  opaque

  every person: Id {
    (@directory.accounts.has(person) or @knows_last_deletion(person)) and every username: Username {
      every day: Day {
        if @directory.usernames.has_deleted(person, username, day) {
          @had_until(person, username, day)
        }
      }
    }
  }
}

spec fn Replay.had_until(self, person: Id, username: Username, day: Day) -> Bool {
  day <= @last_decided()
    and @directory.people.has(person)
    and account_on(@decisions, person, day - 1)?.username == username
}

spec fn Replay.knows_last_deletion(self, person: Id) -> Bool {
  match @directory.usernames.last_deleted.get(person) {
    some(last) => @had_until(person, last.username, last.day) and every day: Int {
      day < last.day or account_on(@decisions, person, day) is none
    }
    none => every day: Int { account_on(@decisions, person, day) is none }
  }
}

spec fn Replay.has_unique_names(self) -> Bool {
  every person: Id {
    every day: Day {
      day < @changeover_day or rules.has_own_username(@decisions, person, day)
    }
  }
}

spec fn Replay.gave_only_free_names(self) -> Bool {
  every person: Id {
    every day: Day {
      day < @changeover_day
        or rules.gets_free_username(@heard, @directory.policy, @decisions, person, day)
    }
  }
}

// Nothing has been decided for the person on the day, or for anybody after it.
spec fn Replay.is_undecided(self, person: Id, day: Day) -> Bool {
  every made in @decisions {
    made.day < day or (made.day == day and made.person != person)
  }
}

// Every earlier day is finished, and this one isn't begun.
spec fn Replay.is_ready_for(self, day: Int) -> Bool {
  @last_heard() <= day and @last_decided() < day and every person: Id {
    every due: Day {
      if @agenda.has(person, due) { day <= due }
    }
  }
}

// No day is half decided. Only then is it known who got a name that several returners wanted.
spec fn Replay.is_between_days(self) -> Bool {
  @directory.usernames.promises.is_empty()
    and rules.gives_names_back(@heard, @directory.policy, @decisions, @changeover_day)
    and every person: Id {
      every due: Day {
        if @agenda.has(person, due) { @last_decided() < due }
      }
    }
}

// Every earlier day is finished, and no later one is begun.
spec fn Replay.is_during(self, day: Day) -> Bool {
  @last_heard() <= day
    and @last_decided() <= day
    and @changeover_day <= day
    and @directory.can_keep_promises(day)
    and every person: Id {
      every due: Day {
        if @agenda.has(person, due) { day <= due }
      }
    }
}

spec fn Replay.has_offered_names(self, day: Day) -> Bool {
  every person: Id {
    if not @directory.accounts.has(person) and @directory.is_engaged(person, day) {
      @directory.usernames.has_offered(person, day)
    }
  }
}

// The day's reviews since `before` leave the past alone, and take no name from anybody engaged.
spec fn Replay.continues(self, before: Replay, day: Day) -> Bool {
  @heard == before.heard
    and @directory.policy == before.directory.policy
    and identical(@directory.people, before.directory.people)
    and every person: Id {
      every earlier: Int {
        day <= earlier
          or account_on(@decisions, person, earlier)
            == account_on(before.decisions, person, earlier)
      }
        and if @directory.is_engaged(person, day)
            and before.directory.name_of(person) is some(name) {
              @directory.name_of(person) == name
            }
    }
}

// The decisions are the earlier ones, with one more if the person's account isn't what they had.
spec fn Replay.shows_change(
  self,
  earlier: [Decision],
  had: Account?,
  person: Id,
  day: Day,
) -> Bool {
  account = @directory.accounts.get(person)
  if account == had {
    @decisions == earlier
  } else {
    last_username = @directory.last_username(person)
    @decisions == earlier + [Decision { day, person, account, last_username }]
  }
}

// Only the person's account may have changed, and the directory and the decisions both show it.
spec fn Replay.changes_one_account(self, before: Replay, person: Id, day: Day) -> Bool {
  @heard == before.heard
    and @changeover_day == before.changeover_day
    and @directory.policy == before.directory.policy
    and @directory.people.has(person)
    and @directory.changes_only_account_of(before.directory, person)
    and @directory.notes_deletion(before.directory, person, day)
    and @directory.forgets_no_deletion(before.directory)
    and @shows_change(before.decisions, before.directory.accounts.get(person), person, day)
}

// `after` is `before`, once it has inherited the step.
proof fn inheriting_is_sound(before: Replay, after: Replay, step: Step) {
  spec person = step.person
  spec day = step.day
  spec had = before.directory.accounts.get(person)

  require before.is_sound(), before.is_between_days()
  require day < before.changeover_day, before.last_heard() <= before.changeover_day
  require before.is_undecided(person, day), after.changes_one_account(before, person, day)
  require after.directory.takes_standing(step.standing, had, person, day)
  require after.directory.usernames.promises.is_empty()
  require after.inherited == before.inherited + [step]
  require every other: Id {
    every due: Day {
      after.agenda.has(other, due)
        == (before.agenda.has(other, due) or (other == person and due == before.changeover_day))
    }
  }

  claim after.is_sound()
  claim after.is_between_days()

  prove account_on(before.decisions, person, day - 1) == had by {
    rules.undecided_day(before.decisions, person, day)
  }

  one_more_decision(before, after, person, day)
  deletions_stay_known(before, after, person, day)
}

// `after` is `before`, once the person's appointment has been kept and their next one made.
proof fn reviewing_is_sound(before: Replay, after: Replay, person: Id, day: Day, next: Day?) {
  spec had = before.directory.accounts.get(person)
  spec has = after.directory.accounts.get(person)
  spec policy = after.directory.policy

  require before.is_sound(), before.is_during(day), before.agenda.has(person, day)
  require after.changes_one_account(before, person, day), after.inherited == before.inherited
  require after.directory.has_right_status(person, day)
  require if had is some(account) { after.directory.keeps_account(account, person, day) }
  require not after.directory.has_expired_account(person, day)
  require after.directory.opens_with_free_name(before.directory, person, day)
  require after.directory.is_steady_between(person, day, next)
  require if next is some(due) { day < due }
  require every other: Id {
    every due: Day {
      after.agenda.has(other, due)
        == if other == person {
          (before.agenda.has(person, due) and due != day) or next == due
        } else {
          before.agenda.has(other, due)
        }
    }
  }

  claim after.is_sound()

  one_more_decision(before, after, person, day)
  deletions_stay_known(before, after, person, day)

  // The person is right today, and on each day that's skipped. Nothing else has changed.
  prove after.mirrors_history() and after.knows_since_when()
  prove after.has_right_account(person, day) by {
    records_agree(after, person, day)
    if had is not none { retained_run(before, after.decisions, person, day) }
  }

  prove every later: Day {
    if records.is_between(later, day, next) { after.has_right_account(person, later) }
  } by {
    records_agree(after, person, later)
    if has is not none { retained_run(after, after.decisions, person, later) }
  }

  prove every other: Id {
    every other_day: Day {
      if (other != person or other_day < day) and before.has_right_account(other, other_day) {
        after.has_right_account(other, other_day)
      }
    }
  }

  // A name that's given today was free, and no other opening is seen any differently.
  prove rules.gets_free_username(after.heard, policy, after.decisions, person, day) by {
    if had is none and has is some(opened) { name_was_free(before, person, opened.username, day) }
  }

  prove every other: Id {
    every other_day: Day {
      if after.changeover_day <= other_day and (other != person or other_day != day) {
        rules.gets_free_username(after.heard, policy, after.decisions, other, other_day)
      }
    }
  } by {
    cases other_day <= day
  }
}

proof fn deletions_stay_known(before: Replay, after: Replay, person: Id, day: Day) {
  require before.knows_deletions(), before.last_decided() <= day
  require account_on(before.decisions, person, day - 1) == before.directory.accounts.get(person)
  require after.changes_one_account(before, person, day)
  claim after.knows_deletions()

  one_more_decision(before, after, person, day)
}

proof fn one_more_notice(heard: [Notice], notice: Notice) {
  claim every person: Id {
    every record: Id {
      every day: Int {
        version_on(heard + [notice], person, record, day)
          == if person == notice.person and record == notice.record and notice.received <= day {
            some(records.version_after(version_on(heard, person, record, day), notice))
          } else {
            version_on(heard, person, record, day)
          }
      }
    }
  }
}

proof fn one_more_decision(before: Replay, after: Replay, person: Id, day: Day) {
  spec had = before.directory.accounts.get(person)
  spec has = after.directory.accounts.get(person)

  require after.shows_change(before.decisions, had, person, day)

  claim every other: Id {
    every other_day: Int {
      account_on(after.decisions, other, other_day)
        == if has != had and other == person and day <= other_day {
          has
        } else {
          account_on(before.decisions, other, other_day)
        }
    }
  }
}

// A person's Records answer as the notices do.
proof fn records_agree(replay: Replay, person: Id, day: Day) {
  require replay.mirrors_history(), replay.last_heard() <= day, replay.directory.people.has(person)

  spec known = replay.directory.people[person]
  spec from = day - replay.directory.policy.retention_days
  claim known.is_engaged(day) == rules.is_engaged(replay.heard, person, day)
  claim known.is_suspended(day) == rules.is_suspended(replay.heard, person, day)
  claim known.every_engagement_ended_before(from)
    == not rules.is_needed_from(replay.heard, person, day, from)
  claim known.every_hold_ended_before(day) == not rules.is_on_hold(replay.heard, person, day)

  prove every record: Id {
    known.latest.get(record) == version_on(replay.heard, person, record, day)
  }
}

// An account's `since` says whether it has been retained for the whole retention. `decisions` may
// be the replay's, or have one more that's made on the day.
proof fn retained_run(replay: Replay, decisions: [Decision], person: Id, day: Day) {
  require replay.knows_since_when()
  require replay.directory.accounts.get(person) is some(has) and has.since < day
  require every earlier: Int {
    day <= earlier
      or account_on(decisions, person, earlier) == account_on(replay.decisions, person, earlier)
  }

  spec account = replay.directory.accounts[person]
  spec from = day - replay.directory.policy.retention_days
  claim rules.is_retained_between(decisions, person, from, day)
    == (from == day or (account.status == :retained and account.since <= from))

  // If it was closed too recently, the day before that shows it.
  prove not stands_as(account_on(decisions, person, account.since - 1), account)
}

// A name that the directory releases is one that the notices and decisions say is free.
proof fn name_was_free(replay: Replay, person: Id, username: Username, day: Day) {
  require replay.mirrors_history(), replay.remembers_owners(), replay.last_heard() <= day
  require replay.directory.usernames.is_released(username, person, day)
  require every _, account in replay.directory.accounts { account.username != username }
  claim every other: Id {
    every earlier: Day {
      if other != person and account_on(replay.decisions, other, earlier)?.username == username {
        earlier + 1 + replay.directory.policy.waiting_days < day
          and not rules.is_on_hold(replay.heard, other, day)
      }
    }
  }
}

// Whoever is promised a name is engaged, so they have an account by the end of the day.
proof fn promises_were_kept(dusk: Replay, day: Day) {
  require dusk.mirrors_history(), dusk.is_right_until_reviewed()
  require dusk.is_during(day), dusk.is_ready_for(day + 1)
  claim dusk.directory.usernames.promises.is_empty()

  prove every person: Id { not dusk.directory.usernames.promises.has(person) }
}

// `dawn` is the replay once the day's names are offered, and `dusk` is after its last review.
proof fn names_came_back(dawn: Replay, dusk: Replay, day: Day) {
  require dawn.mirrors_history(), dawn.knows_deletions(), dawn.has_offered_names(day)
  require dawn.is_during(day), dawn.last_decided() < day
  require rules.gives_names_back(
    dawn.heard, dawn.directory.policy, dawn.decisions, dawn.changeover_day,
  )
  require dusk.mirrors_history(), dusk.is_right_until_reviewed(), dusk.continues(dawn, day)
  require dusk.is_ready_for(day + 1), dusk.directory.usernames.promises.is_empty()
  require dusk.changeover_day == dawn.changeover_day
  claim rules.gives_names_back(
    dusk.heard, dusk.directory.policy, dusk.decisions, dusk.changeover_day,
  )

  prove every person: Id {
    every other_day: Day {
      other_day < dusk.changeover_day
        or rules.gets_last_username(
          dusk.heard, dusk.directory.policy, dusk.decisions, person, other_day,
        )
    }
  } by {
    if other_day == day {
      name_came_back(dawn, dusk, person, day)
    } else if dusk.changeover_day <= other_day < day {
      past_return_stands(
        dusk.heard, dusk.directory.policy, dawn.decisions, dusk.decisions, person, other_day,
      )
    }
  }
}

proof fn past_return_stands(
  arrivals: [Notice],
  policy: Policy,
  before: [Decision],
  after: [Decision],
  person: Id,
  day: Day,
) {
  require rules.gets_last_username(arrivals, policy, before, person, day)
  require every anybody: Id {
    every earlier: Int {
      day < earlier or account_on(after, anybody, earlier) == account_on(before, anybody, earlier)
    }
  }

  claim rules.gets_last_username(arrivals, policy, after, person, day)
}

proof fn name_came_back(dawn: Replay, dusk: Replay, person: Id, day: Day) {
  require dawn.mirrors_history(), dawn.knows_deletions(), dawn.has_offered_names(day)
  require dawn.is_during(day), dawn.last_decided() < day
  require dusk.mirrors_history(), dusk.has_right_account(person, day), dusk.continues(dawn, day)
  require dusk.last_decided() <= day, dusk.directory.usernames.promises.is_empty()
  claim rules.gets_last_username(dusk.heard, dusk.directory.policy, dusk.decisions, person, day)

  if account_on(dusk.decisions, person, day - 1) is none
      and account_on(dusk.decisions, person, day) is some(account)
      and dawn.directory.usernames.last_deleted.get(person) is some(last) {
    prove dawn.knows_last_deletion(person)
    if account.username != last.username { name_was_kept(dawn, dusk, person, last, day) }
  }
}

// Each reason for not promising a name is one that the rule allows.
proof fn name_was_kept(dawn: Replay, dusk: Replay, person: Id, last: DeletedAccount, day: Day) {
  require dawn.mirrors_history(),
    dawn.knows_deletions(),
    dawn.directory.usernames.has_offered(person, day)
  require dawn.is_during(day), dawn.last_decided() < day
  require dusk.mirrors_history(), dusk.continues(dawn, day)
  require dusk.last_decided() <= day, dusk.directory.usernames.promises.is_empty()
  require dawn.directory.usernames.last_deleted.get(person) == last,
    dawn.directory.name_of(person) != last.username

  spec policy = dusk.directory.policy
  claim any other: Id {
    other != person
      and rules.is_kept_for(
        dusk.heard,
        policy,
        dusk.decisions,
        other,
        last.username,
        last.day - 1,
        day,
      )
  }

  prove every other: Id {
    if dawn.directory.usernames.has_claim_to(other, last) {
      rules.is_kept_for(dusk.heard, policy, dusk.decisions, other, last.username, last.day - 1, day)
    }
  } by {
    if dawn.directory.accounts.has(other) {
      prove account_on(dusk.decisions, other, day - 1)?.username == last.username
    } else if dawn.directory.usernames.last_deleted.get(other) is some(theirs) {
      prove dawn.knows_last_deletion(other)
      prove account_on(dusk.decisions, other, theirs.day - 1)?.username == last.username
      prove dusk.directory.name_of(other) == last.username
      prove account_on(dusk.decisions, other, day)?.username == last.username
    }
  }

  prove every other: Id {
    every deleted: Day {
      if dawn.directory.usernames.has_deleted(other, last.username, deleted) {
        rules.is_kept_for(
          dusk.heard,
          policy,
          dusk.decisions,
          other,
          last.username,
          last.day - 1,
          day,
        )
          or (deleted + policy.waiting_days < day
            and dawn.directory.people.get(other) is some(known)
            and known.every_hold_ended_before(day))
      }
    }
  } by {
    prove dawn.had_until(other, last.username, deleted)
    records_agree(dawn, other, day)
    prove account_on(dusk.decisions, other, deleted - 1)?.username == last.username
  }
}

proof fn name_lasts(
  arrivals: [Notice],
  past: [Step],
  decisions: [Decision],
  person: Id,
  eve: Day,
  day: Day,
) {
  require eve <= day
  require rules.new_standing(decisions, person, eve) == rules.old_standing(past, person, eve)
  require every later: Day {
    later <= eve or rules.keeps_account(arrivals, decisions, person, later)
  }

  claim rules.is_never_renamed(past, decisions, person, eve, day)
  decreases day - eve

  if eve < day { name_lasts(arrivals, past, decisions, person, eve, day - 1) }
}
