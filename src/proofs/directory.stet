// The terms of a Directory's claims.
part of directory

pub spec fn Directory.version_of(self, person: Id, record: Id) -> Version? {
  if @people.get(person) is some(known) { known.latest.get(record) } else { none }
}

// The person now has the standing in place of what they had. A name that they lose is reserved like
// any other.
pub spec fn Directory.takes_standing(
  self,
  standing: Standing?,
  before: Account?,
  person: Id,
  day: Day,
) -> Bool {
  has_standing = match @accounts.get(person) {
    some(now) => standing == Standing { username: now.username, status: now.status }
      and if before is some(had) and had.username == now.username and had.status == now.status {
        now == had
      } else {
        now.since == day
      }
    none => standing is none
  }

  has_standing
    and if before is some(had) and had.username != standing?.username {
      @usernames.lost_since(person, had.username, day)
    }
}

// The account is active exactly when an engagement covers the day and no suspension applies.
// Otherwise it's suspended while they're engaged, and only when they aren't is it retained or gone.
pub spec fn Directory.has_right_status(self, person: Id, day: Day) -> Bool {
  known = @people.get(person) else return false
  match @accounts.get(person)?.status {
    some(:active) => known.is_engaged(day) and not known.is_suspended(day)
    some(:suspended) => known.is_engaged(day) and known.is_suspended(day)
    some(:retained) | none => not known.is_engaged(day)
  }
}

// The person keeps the account that they had, or else it's deleted when nothing needs it.
pub spec fn Directory.keeps_account(self, had: Account, person: Id, day: Day) -> Bool {
  known = @people.get(person) else return false
  match @accounts.get(person) {
    some(now) => now.username == had.username
      and now.opened == had.opened
      and now.since == if now.status == had.status { had.since } else { day }
    none => (if had.status == :retained { had.since } else { day }) + @policy.retention_days <= day
      and known.every_engagement_ended_before(day - @policy.retention_days)
      and known.every_hold_ended_before(day)
      and @usernames.lost_since(person, had.username, day)
  }
}

// The person still has an account, though it may be deleted.
pub spec fn Directory.has_expired_account(self, person: Id, day: Day) -> Bool {
  @accounts.get(person) is some(account)
    and @people.get(person) is some(known)
    and account.status == :retained
    and account.since + @policy.retention_days <= day
    and known.every_engagement_ended_before(day - @policy.retention_days)
    and known.every_hold_ended_before(day)
}

// Whatever Go proposes, a new account never has a name that's waiting or held for someone else.
pub spec fn Directory.opens_with_free_name(self, before: Directory, person: Id, day: Day) -> Bool {
  if not before.accounts.has(person) and @accounts.get(person) is some(opened) {
    opened.opened == day
      and opened.since == day
      and opened.status != :retained
      and before.usernames.is_released(opened.username, person, day)
  }
}

// Nobody who is engaged loses a name that they had, or were promised.
pub spec fn Directory.keeps_names_of_engaged(self, before: Directory, day: Day) -> Bool {
  every owner: Id {
    if @is_engaged(owner, day) and before.name_of(owner) is some(username) {
      @name_of(owner) == username
    }
  }
}

pub spec fn Directory.changes_only_account_of(self, before: Directory, person: Id) -> Bool {
  identical(@people, before.people) and every other: Id {
    other == person or @accounts.get(other) == before.accounts.get(other)
  }
}

// On the days in between, none of the person's engagements or suspensions begins or ends, and their
// account doesn't become due for deletion.
pub spec fn Directory.is_steady_between(self, person: Id, day: Day, next: Day?) -> Bool {
  known = @people.get(person) else return false
  every skipped: Day {
    if records.is_between(skipped, day, next) {
      known.is_engaged(skipped) == known.is_engaged(day)
        and known.is_suspended(skipped) == known.is_suspended(day)
        and @has_expired_account(person, skipped) == @has_expired_account(person, day)
    }
  }
}

// The username that the person has, or has been promised.
pub spec fn Directory.name_of(self, person: Id) -> Username? {
  @usernames.promises.get(person) else @accounts.get(person)?.username
}

pub spec fn Directory.forgets_no_deletion(self, before: Directory) -> Bool {
  every person: Id {
    every username: Username {
      if before.usernames.reservations.lost_on(person, username) is some(day) {
        @usernames.lost_since(person, username, day)
      }
    }
  }
}

// Since `before`, the only deletion that can have been noted is of the person's account on the day.
// If that account is gone, it's their last.
pub spec fn Directory.notes_deletion(self, before: Directory, person: Id, day: Day) -> Bool {
  had = before.accounts.get(person)?.username
  lost = if @accounts.get(person)?.username == had { none } else { had }
  every owner: Id {
    (@accounts.has(owner)
        or @usernames.last_deleted.get(owner)
          == if owner == person and lost is some(username) {
            some(DeletedAccount { username, day })
          } else {
            before.usernames.last_deleted.get(owner)
          })
      and every username: Username {
        every deleted: Day {
          not @usernames.has_deleted(owner, username, deleted)
            or before.usernames.has_deleted(owner, username, deleted)
            or (owner == person and lost == username and deleted == day)
        }
      }
  }
}

pub spec fn Directory.is_engaged(self, person: Id, day: Day) -> Bool {
  @people.get(person) is some(known) and known.is_engaged(day)
}

pub spec fn Directory.can_keep_promises(self, day: Day) -> Bool {
  every person, username in @usernames.promises {
    @is_engaged(person, day) and @usernames.is_released(username, person, day)
  }
}

// The person has this name now, or lost it after the day.
pub spec fn Directory.remembers(self, person: Id, username: Username, day: Day) -> Bool {
  @accounts.get(person)?.username == username or @usernames.lost_since(person, username, day + 1)
}
