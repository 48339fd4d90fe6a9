// The new rules: each account is decided from its owner's dated records.
part proofs/directory

import ./accounts { Policy, Standing, Status, Username }
import ./notices { Day, Id, Notice }
import ./old_module { OldModule }
import ./proposals { Proposals }
import ./records { Records, Version, sooner }
import ./reservations { Reservations }

pub data Account {
  username: Username,
  opened: Day,
  status: Status,
  since: Day,  // when it got this status
}

fn Account.set_status(edit self, status: Status, day: Day) {
  if @status != status {
    @status = status
    @since = day
  }
}

pub data DeletedAccount { username: Username, day: Day }

pub type Directory {
  pub readonly policy: Policy,
  pub readonly people: Map<Id, Records> = Map(),
  pub readonly accounts: Map<Id, Account> = Map(),
  pub readonly last_deleted: Map<Id, DeletedAccount> = Map(),
  pub readonly promises: Map<Id, Username> = Map(),  // for accounts that are about to be opened
  taken_by: Map<Username, Id> = Map(),               // who has each name, or has been promised it
  reservations: Reservations,
  proposals: Proposals = Proposals.new(),
}
  claim every person, account in @accounts { @taken_by.get(account.username) == person }
  claim every username, owner in @taken_by { @name_of(owner) == username }
  claim every person, username in @promises {
    @taken_by.get(username) == person and not @accounts.has(person)
  }

  // No two people have the same username.
  claim every one, first in @accounts {
    every other, second in @accounts { one == other or first.username != second.username }
  }

  // Reservations go by the policy, and by each person's holds as they now stand.
  claim @reservations.waiting_days == @policy.waiting_days
  claim every person: Id {
    match @people.get(person) {
      some(known) => known.is_held_through(@reservations.held_through.get(person))
      none => not @reservations.held_through.has(person)
    }
  }

  // No deletion is forgotten, and the policy never changes.
  claim every method {
    @policy == old @policy and every person: Id {
      every username: Username {
        if (old @reservations).lost_on(person, username) is some(day) {
          @lost_since(person, username, day)
        }
      }
    }
  }

pub data NoFreeName { person: Id }

NoFreeName is Shown {
  fn text(self) -> Text { "the Go module proposed no free username for {@person}" }
}

pub fn Directory.new(policy: Policy) -> Directory {
  Directory { policy, reservations: Reservations.new(policy.waiting_days) }
}

// This changes no account. Review the person once all of the day's notices are in.
pub fn Directory.receive(edit self, notice: Notice) {
  // The notice reaches its own person's record, and no other.
  claim every person: Id {
    every record: Id {
      @version_of(person, record)
        == if person == notice.person and record == notice.record {
          some(records.version_after((old self).version_of(person, record), notice))
        } else {
          (old self).version_of(person, record)
        }
    }
  }

  claim every other: Id {
    other == notice.person or identical(@people.get(other), (old @people).get(other))
  }

  claim @people.has(notice.person)
  claim identical(self, Directory {
    ..old self,
    people: @people,
    reservations: @reservations,
    proposals: @proposals,
  })

  edit known = @people.get_or_insert(notice.person, Records.new())
  was_hold = known.latest.get(notice.record)?.content is some(:hold(_))
  known.receive(notice)
  if was_hold or notice.content is :hold(_) {
    @reservations.set_hold(notice.person, known.held_through())
    @reconsider_names_of(notice.person)
  }
}

// Gives the person what the old module left them with at the end of the day, right or wrong.
pub fn Directory.inherit(edit self, person: Id, day: Day, standing: Standing?) {
  proved require @promises.is_empty()

  spec before = (old @accounts).get(person)
  claim match @accounts.get(person) {
    some(now) => standing == Standing { username: now.username, status: now.status }
      and if before is some(had) and had.username == now.username and had.status == now.status {
        now == had
      } else {
        now.since == day
      }
    none => standing is none
  }

  // A name that they lose is reserved like any other.
  claim if before is some(had) and had.username != standing?.username {
    @lost_since(person, had.username, day)
  }

  claim every other: Id {
    other == person or @accounts.get(other) == (old @accounts).get(other)
  }

  claim identical(@people, old @people) and @promises.is_empty()
  claim @notes_deletion(old self, person, day)

  // The old module never renames an account, but it can delete one and open another in a day.
  if @accounts.get(person) is some(had) and had.username != standing?.username {
    @delete(person, day)
  }

  Standing { username, status } = standing else return
  if edit @accounts.get(person) is some(account) {
    account.set_status(status, day)
  } else {
    if @taken_by.has(username) { panic("the old module gives a name to one person at a time") }
    @open(person, username, status, day)
  }
}

// Their account was deleted, and the day's review will open another.
pub fn Directory.is_returning(self, person: Id, day: Day) -> Bool {
  @last_deleted.has(person) and not @accounts.has(person) and @people[person].is_engaged(day)
}

// Before they're reviewed, promises each returner their last username, if it's free for them. Of
// several who want the same one, whoever had it last is asked first.
pub fn Directory.offer_last_usernames(edit self, returners: [Id], day: Day) {
  proved require @promises.is_empty()
  proved require every person in returners { @people.has(person) and @is_returning(person, day) }
  claim @can_keep_promises(day)
  claim every person in returners { @has_offered(person, day) }
  claim identical(self, Directory { ..old self, taken_by: @taken_by, promises: @promises })

  latest_first = returners.sorted_by(person => -@last_deleted[person].day)
  prove every person in latest_first { returners.has(person) }
  prove every person in returners { latest_first.has(person) }
  prove every at, person in latest_first {
    every earlier in latest_first[..at] { @last_deleted[person].day <= @last_deleted[earlier].day }
  }

  for at, person in latest_first {
    invariant @can_keep_promises(day)
    invariant every done in latest_first[..at] { @has_offered(done, day) }
    invariant every promised, username in @promises {
      latest_first[..at].has(promised) and @last_deleted.get(promised)?.username == username
    }

    username = copy @last_deleted[person].username
    if @is_free(username, person, day) { @promise(person, username) }
    prove if @is_released(username, person, day) {
      @taken_by.get(username) is some(owner) and @has_claim_to(owner, @last_deleted[person])
    }
  }
}

// Promises the first free proposal to each returner who couldn't have their last username.
pub fn Directory.offer_proposals(edit self, returners: [Id], day: Day) {
  proved require @can_keep_promises(day)
  proved require every person in returners { @people.has(person) and @is_returning(person, day) }
  claim @can_keep_promises(day)
  claim every person, username in old @promises { @promises.get(person) == username }
  claim identical(self, Directory {
    ..old self,
    taken_by: @taken_by,
    promises: @promises,
    proposals: @proposals,
  })

  for person in returners {
    invariant @can_keep_promises(day)
    invariant every promised, username in old @promises { @promises.get(promised) == username }

    if @promises.has(person) { continue }
    full_name = @people[person].engaged_as(day) else panic("a returner is engaged")
    username = @choose_username(person, full_name, day)
    @promise(person, username)
  }
}

fn Directory.promise(edit self, person: Id, username: Username) {
  proved require @can_give(username, person)
  claim every other: Id {
    @name_of(other) == if other == person { some(username) } else { (old self).name_of(other) }
  }

  @taken_by[username] = person
  @promises[person] = username
}

pub fn Directory.is_active(self, person: Id) -> Bool {
  @accounts.get(person) is some(account) and account.status == :active
}

// Brings one person's account up to date.
pub fn Directory.review(edit self, person: Id, day: Day) {
  require @people.has(person)
  proved require @can_keep_promises(day)

  // The account is active exactly when an engagement covers the day and no suspension applies.
  claim if succeeds {
    @is_active(person)
      == (@people[person].is_engaged(day) and not @people[person].is_suspended(day))
  }

  // Otherwise it's suspended while they're engaged, and only when they aren't is it retained or
  // gone.
  claim if succeeds {
    match @accounts.get(person)?.status {
      some(:active) => true
      some(:suspended) => @people[person].is_engaged(day) and @people[person].is_suspended(day)
      some(:retained) | none => not @people[person].is_engaged(day)
    }
  }

  // Somebody who has an account keeps that one, or else it's deleted when nothing needs it.
  claim if (old @accounts).get(person) is some(before) {
    succeeds and match @accounts.get(person) {
      some(now) => now.username == before.username
        and now.opened == before.opened
        and now.since == if now.status == before.status { before.since } else { day }
      none => (if before.status == :retained { before.since } else { day }) + @policy.retention_days
          <= day
        and @people[person].every_engagement_ended_before(day - @policy.retention_days)
        and @people[person].every_hold_ended_before(day)
        and @lost_since(person, before.username, day)
    }
  }

  // No account is kept once it may be deleted.
  claim if @accounts.get(person) is some(kept) {
    not is_expired(kept, @people[person], day, @policy)
  }

  // Whatever Go proposes, a new account never has a name that's waiting or held for someone else.
  claim if not (old @accounts).has(person) and @accounts.get(person) is some(opened) {
    opened.opened == day
      and opened.since == day
      and opened.status != :retained
      and (old self).is_released(opened.username, person, day)
  }

  // Promises are kept.
  claim @can_keep_promises(day)
  claim every owner: Id {
    if @is_engaged(owner, day) and (old self).name_of(owner) is some(username) {
      @name_of(owner) == username
    }
  }

  claim @notes_deletion(old self, person, day)

  // Nobody else is affected.
  claim every other: Id {
    other == person or @accounts.get(other) == (old @accounts).get(other)
  }

  claim identical(@people, old @people)

  status = status_on(@people[person], day)
  if edit @accounts.get(person) is some(account) {
    account.set_status(status, day)
    if is_due_for_deletion(account, @people[person], day, @policy) { @delete(person, day) }
  } else if @people[person].engaged_as(day) is some(full_name) {
    username = @choose_username(person, full_name, day)
    @open(person, username, status, day)
  }
}

fn Directory.open(edit self, person: Id, username: Username, status: Status, day: Day) {
  proved require @can_give(username, person)

  @taken_by[username] = person
  _ = @promises.swap_remove(person)
  @accounts[person] = Account { username, opened: day, status, since: day }
}

fn Directory.delete(edit self, person: Id, day: Day) {
  account = @accounts.swap_remove(person) else panic("they have an account")
  _ = @taken_by.swap_remove(account.username)
  @proposals.put_back(account.username)
  @reservations.add(person, account.username, day)
  @last_deleted[person] = DeletedAccount { username: account.username, day }
}

// After a review, the next day on which another could change anything, unless a notice comes first.
pub fn Directory.next_review(self, person: Id, day: Day) -> Day? {
  require @people.has(person)
  claim if result is some(next) { day < next }

  // Nobody's engagement or suspension begins or ends on a day that's skipped.
  claim every skipped: Day {
    if records.is_between(skipped, day, result) {
      @people[person].is_engaged(skipped) == @people[person].is_engaged(day)
        and @people[person].is_suspended(skipped) == @people[person].is_suspended(day)
    }
  }

  // Nor does their account become due for deletion on one.
  claim every skipped: Day {
    if records.is_between(skipped, day, result) and @accounts.get(person) is some(account) {
      is_expired(account, @people[person], skipped, @policy)
        == is_expired(account, @people[person], day, @policy)
    }
  }

  var turn = @people[person].next_turn(day, @policy.retention_days)
  if @accounts.get(person) is some(account) and account.status == :retained {
    turn = sooner(turn, account.since + @policy.retention_days, after: day)
  }

  Day.of(try turn)  // A day after the year 9999 never comes.
}

fn status_on(known: Records, day: Day) -> Status {
  if not known.is_engaged(day) { return :retained }
  if known.is_suspended(day) { :suspended } else { :active }
}

// Retention has to have passed since the account closed, and also since the end of every
// engagement. Those differ when a notice is late or withdrawn.
fn is_due_for_deletion(account: Account, known: Records, day: Day, policy: Policy) -> Bool {
  account.status == :retained
    and account.since + policy.retention_days <= day
    and not known.is_expected(day - policy.retention_days)
    and not known.is_held(day)
}

// Takes the name that the person was promised, or else the Go module's first proposal that's free.
// One must be, unless it repeats itself.
fn Directory.choose_username(edit self, person: Id, full_name: Str, day: Day) -> Username {
  proved require @can_keep_promises(day) and not @accounts.has(person)
  claim if succeeds {
    @can_give(result, person) and @is_released(result, person, day)
  }

  claim identical(self, Directory { ..old self, proposals: @proposals })

  if @promises.get(person) is some(username) { return username }

  @reconsider_names_of(person)
  stem = OldModule.propose_username(full_name, 0)
  for _ in 0..=@taken_by.size + @reservations.name_count() {
    username = @proposals.take_next(stem, full_name, day)
    if @is_free(username, person, day) { return username }

    // A name that somebody has is put back when their account is deleted.
    if not @taken_by.has(username) and @reservations.against(person, username) is some(last) {
      @proposals.put_back_after(last, username)
    }
  }

  fail NoFreeName { person }
}

// A name that was set aside for the person can be free early: to them, or if their holds change.
fn Directory.reconsider_names_of(edit self, person: Id) {
  for username in @reservations.former_names(person) { @proposals.put_back(username) }
}

fn Directory.is_taken(self, username: Username, applicant: Id) -> Bool {
  @taken_by.get(username) is some(owner) and owner != applicant
}

// A name is never reserved against its own former owner.
fn Directory.is_free(self, username: Username, applicant: Id, day: Day) -> Bool {
  claim result == (not @is_taken(username, applicant) and @is_released(username, applicant, day))

  if @is_taken(username, applicant) { return false }
  last = @reservations.against(applicant, username) else return true
  last < day
}
