// The new rules: each account is decided from its owner's dated records.
part proofs/directory

import ./accounts { Policy, Standing, Status, Username }
import ./notices { Day, Id, Notice }
import ./records { Records, Version, sooner }
import ./usernames { DeletedAccount, Usernames }

pub data Account {
  username: Username,
  opened: Day,
  status: Status,
  since: Day,  // when it got this status
}

fn Account.set_status(edit self, status: Status, day: Day) {
  if @status != status {
    @status = status
    @since = day
  }
}

pub type Directory {
  pub readonly policy: Policy,
  pub readonly people: Map<Id, Records> = Map(),
  pub readonly accounts: Map<Id, Account> = Map(),
  pub readonly usernames: Usernames,
}
  claim every person, account in @accounts { @usernames.taken_by.get(account.username) == person }
  claim every username, owner in @usernames.taken_by { @name_of(owner) == username }
  claim every person, _ in @usernames.promises { not @accounts.has(person) }

  // No two people have the same username.
  claim every one, first in @accounts {
    every other, second in @accounts { one == other or first.username != second.username }
  }

  // Reservations go by the policy, and by each person's holds as they now stand.
  claim @usernames.reservations.waiting_days == @policy.waiting_days
  claim every person: Id {
    match @people.get(person) {
      some(known) => known.is_held_through(@usernames.reservations.held_through.get(person))
      none => not @usernames.reservations.held_through.has(person)
    }
  }

  claim every method { @policy == old @policy and @forgets_no_deletion(old self) }

pub fn Directory.new(policy: Policy) -> Directory {
  Directory { policy, usernames: Usernames.new(policy.waiting_days) }
}

// This changes no account. Review the person once all of the day's notices are in.
pub fn Directory.receive(edit self, notice: Notice) {
  // The notice reaches its own person's record, and no other.
  claim every person: Id {
    every record: Id {
      @version_of(person, record)
        == if person == notice.person and record == notice.record {
          some(records.version_after((old self).version_of(person, record), notice))
        } else {
          (old self).version_of(person, record)
        }
    }
  }

  claim every other: Id {
    other == notice.person or identical(@people.get(other), (old @people).get(other))
  }

  claim @people.has(notice.person)
  claim identical(@accounts, old @accounts)
  claim identical(@usernames.taken_by, old @usernames.taken_by)
    and identical(@usernames.promises, old @usernames.promises)
    and identical(@usernames.last_deleted, old @usernames.last_deleted)

  edit known = @people.get_or_insert(notice.person, Records.new())
  was_hold = known.latest.get(notice.record)?.content is some(:hold(_))
  known.receive(notice)
  if was_hold or notice.content is :hold(_) {
    @usernames.set_hold(notice.person, known.held_through())
  }
}

// Gives the person what the old module left them with at the end of the day, right or wrong.
pub fn Directory.inherit(edit self, person: Id, day: Day, standing: Standing?) {
  proved require @usernames.promises.is_empty()
  claim @takes_standing(standing, (old @accounts).get(person), person, day)
  claim @usernames.promises.is_empty()
  claim @changes_only_account_of(old self, person)
  claim @notes_deletion(old self, person, day)

  // The old module never renames an account, but it can delete one and open another in a day.
  if @accounts.get(person) is some(had) and had.username != standing?.username {
    @delete(person, day)
  }

  Standing { username, status } = standing else return
  if edit @accounts.get(person) is some(account) {
    account.set_status(status, day)
  } else {
    if @usernames.taken_by.has(username) {
      panic("the old module gives a name to one person at a time")
    }

    @open(person, username, status, day)
  }
}

// Promises usernames to those of these people who come back on the day, so that they choose before
// newcomers. Call this once the day's notices are in, and before its first review.
pub fn Directory.name_returners(edit self, people: [Id], day: Day, is_changeover: Bool) {
  proved require @usernames.promises.is_empty()
  claim @can_keep_promises(day)
  claim every person in people {
    if @people.has(person) and @is_returning(person, day) { @usernames.has_offered(person, day) }
  }

  claim identical(self, Directory { ..old self, usernames: @usernames })

  returners = people.filter(person => @is_returning(person, day))
  @usernames.offer_last(returners, day)

  // On the day of a changeover, those who are left take their turns among the newcomers.
  if not is_changeover { @offer_proposals(returners, day) }
}

// Their account was deleted, and the day's review will open another.
pub fn Directory.is_returning(self, person: Id, day: Day) -> Bool {
  @usernames.last_deleted.has(person)
    and not @accounts.has(person)
    and @people[person].is_engaged(day)
}

// Promises the first free proposal to each returner who couldn't have their last username.
fn Directory.offer_proposals(edit self, returners: [Id], day: Day) {
  proved require @can_keep_promises(day)
  proved require every person in returners { @people.has(person) and @is_returning(person, day) }
  claim @can_keep_promises(day)
  claim @usernames.keeps_claims_of(old @usernames)
  claim every person, username in old @usernames.promises { @name_of(person) == username }
  claim identical(self, Directory { ..old self, usernames: @usernames })

  for person in returners {
    invariant @can_keep_promises(day)
    invariant every other, username in old @usernames.promises { @name_of(other) == username }
    invariant @usernames.keeps_claims_of(old @usernames)

    if @usernames.promises.has(person) { continue }
    full_name = @people[person].engaged_as(day) else panic("a returner is engaged")
    username = @usernames.choose(person, full_name, day)
    @usernames.promise(person, username)
  }
}

// Brings one person's account up to date.
pub fn Directory.review(edit self, person: Id, day: Day) {
  require @people.has(person)
  proved require @can_keep_promises(day)
  claim if succeeds { @has_right_status(person, day) }
  claim if (old @accounts).get(person) is some(had) {
    succeeds and @keeps_account(had, person, day)
  }

  claim not @has_expired_account(person, day)
  claim @opens_with_free_name(old self, person, day)
  claim @can_keep_promises(day)
  claim @keeps_names_of_engaged(old self, day)
  claim @changes_only_account_of(old self, person)
  claim @notes_deletion(old self, person, day)

  known = @people[person]
  status = status_on(known, day)
  if edit @accounts.get(person) is some(account) {
    account.set_status(status, day)
    if is_due_for_deletion(account, known, day, @policy) { @delete(person, day) }
  } else if known.engaged_as(day) is some(full_name) {
    username = @usernames.choose(person, full_name, day)
    @open(person, username, status, day)
  }
}

fn Directory.open(edit self, person: Id, username: Username, status: Status, day: Day) {
  proved require @usernames.can_give(username, person) and not @accounts.has(person)
  claim every other: Id {
    @name_of(other) == if other == person { some(username) } else { (old self).name_of(other) }
  }

  @usernames.give(person, username)
  @accounts[person] = Account { username, opened: day, status, since: day }
}

fn Directory.delete(edit self, person: Id, day: Day) {
  account = @accounts.swap_remove(person) else panic("they have an account")
  @usernames.take_back(person, account.username, day)
}

// The name of their most recently deleted account, whichever system gave it.
pub fn Directory.last_username(self, person: Id) -> Username? {
  @usernames.last_deleted.get(person)?.username
}

// After a review, the next day on which another could change anything, unless a notice comes first.
pub fn Directory.next_review(self, person: Id, day: Day) -> Day? {
  require @people.has(person)
  claim if result is some(next) { day < next }
  claim @is_steady_between(person, day, result)

  var turn = @people[person].next_turn(day, @policy.retention_days)
  if @accounts.get(person) is some(account) and account.status == :retained {
    turn = sooner(turn, account.since + @policy.retention_days, after: day)
  }

  Day.of(try turn)  // A day after the year 9999 never comes.
}

fn status_on(known: Records, day: Day) -> Status {
  if not known.is_engaged(day) { return :retained }
  if known.is_suspended(day) { :suspended } else { :active }
}

// Retention has to have passed since the account closed, and also since the end of every
// engagement. Those differ when a notice is late or withdrawn.
fn is_due_for_deletion(account: Account, known: Records, day: Day, policy: Policy) -> Bool {
  account.status == :retained
    and account.since + policy.retention_days <= day
    and not known.is_expected(day - policy.retention_days)
    and not known.is_held(day)
}
