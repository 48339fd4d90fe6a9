// The terms of a Directory's claims.
part of directory

pub spec fn Directory.version_of(self, person: Id, record: Id) -> Version? {
  if @people.get(person) is some(known) { known.latest.get(record) } else { none }
}

pub spec fn is_expired(account: Account, known: Records, day: Int, policy: Policy) -> Bool {
  account.status == :retained
    and account.since + policy.retention_days <= day
    and known.every_engagement_ended_before(day - policy.retention_days)
    and known.every_hold_ended_before(day)
}

spec fn Directory.lost_since(self, person: Id, username: Username, day: Int) -> Bool {
  @reservations.lost_on(person, username) is some(lost) and day <= lost
}

// The username that the person has, or has been promised.
pub spec fn Directory.name_of(self, person: Id) -> Username? {
  @promises.get(person) else @accounts.get(person)?.username
}

pub spec fn Directory.has_deleted(self, person: Id, username: Username, day: Day) -> Bool {
  @reservations.lost_on(person, username) == day
}

// Since `before`, the only deletion that can have been noted is of the person's account on the day.
// If that account is gone, it's their last.
pub spec fn Directory.notes_deletion(self, before: Directory, person: Id, day: Day) -> Bool {
  had = before.accounts.get(person)?.username
  lost = if @accounts.get(person)?.username == had { none } else { had }
  every owner: Id {
    (@accounts.has(owner)
        or @last_deleted.get(owner)
          == if owner == person and lost is some(username) {
            some(DeletedAccount { username, day })
          } else {
            before.last_deleted.get(owner)
          })
      and every username: Username {
        every deleted: Day {
          not @has_deleted(owner, username, deleted)
            or before.has_deleted(owner, username, deleted)
            or (owner == person and lost == username and deleted == day)
        }
      }
  }
}

pub spec fn Directory.is_engaged(self, person: Id, day: Day) -> Bool {
  @people.get(person) is some(known) and known.is_engaged(day)
}

pub spec fn Directory.can_keep_promises(self, day: Day) -> Bool {
  every person, username in @promises {
    @is_engaged(person, day) and @is_released(username, person, day)
  }
}

// The owner has the name, or is promised it as their last, which they lost no sooner.
pub spec fn Directory.has_claim_to(self, owner: Id, wanted: DeletedAccount) -> Bool {
  @name_of(owner) == wanted.username
    and (@accounts.has(owner)
      or (@last_deleted.get(owner) is some(theirs)
        and theirs.username == wanted.username
        and wanted.day <= theirs.day))
}

// If the person's last username is released, then they or somebody else has a claim to it.
pub spec fn Directory.has_offered(self, person: Id, day: Day) -> Bool {
  if @last_deleted.get(person) is some(last) and @is_released(last.username, person, day) {
    any owner: Id { @has_claim_to(owner, last) }
  }
}

// The person has this name now, or lost it after the day.
pub spec fn Directory.remembers(self, person: Id, username: Username, day: Day) -> Bool {
  @accounts.get(person)?.username == username or @lost_since(person, username, day + 1)
}

// Everybody else who had this name is past its waiting period, and has no hold.
pub spec fn Directory.is_released(self, username: Username, applicant: Id, day: Day) -> Bool {
  every owner: Id {
    if owner != applicant and @reservations.lost_on(owner, username) is some(lost) {
      lost + @policy.waiting_days < day
        and if @people.get(owner) is some(known) { known.every_hold_ended_before(day) }
    }
  }
}

// Nobody else has the name, and the person has no account, and no promise of another.
spec fn Directory.can_give(self, username: Username, person: Id) -> Bool {
  not @is_taken(username, person)
    and not @accounts.has(person)
    and (@promises.get(person) else username) == username
}
