// The terms of a Directory's claims.
part of directory

pub spec fn Directory.version_of(self, person: Id, record: Id) -> Version? {
  if @people.get(person) is some(known) { known.latest.get(record) } else { none }
}

pub spec fn is_expired(account: Account, known: Records, day: Int, policy: Policy) -> Bool {
  account.status == :retained
    and account.since + policy.retention_days <= day
    and known.every_engagement_ended_before(day - policy.retention_days)
    and known.every_hold_ended_before(day)
}

// The username that the person has, or has been promised.
pub spec fn Directory.name_of(self, person: Id) -> Username? {
  @usernames.promises.get(person) else @accounts.get(person)?.username
}

// Since `before`, the only deletion that can have been noted is of the person's account on the day.
// If that account is gone, it's their last.
pub spec fn Directory.notes_deletion(self, before: Directory, person: Id, day: Day) -> Bool {
  had = before.accounts.get(person)?.username
  lost = if @accounts.get(person)?.username == had { none } else { had }
  every owner: Id {
    (@accounts.has(owner)
        or @usernames.last_deleted.get(owner)
          == if owner == person and lost is some(username) {
            some(DeletedAccount { username, day })
          } else {
            before.usernames.last_deleted.get(owner)
          })
      and every username: Username {
        every deleted: Day {
          not @usernames.has_deleted(owner, username, deleted)
            or before.usernames.has_deleted(owner, username, deleted)
            or (owner == person and lost == username and deleted == day)
        }
      }
  }
}

pub spec fn Directory.is_engaged(self, person: Id, day: Day) -> Bool {
  @people.get(person) is some(known) and known.is_engaged(day)
}

pub spec fn Directory.can_keep_promises(self, day: Day) -> Bool {
  every person, username in @usernames.promises {
    @is_engaged(person, day) and @usernames.is_released(username, person, day)
  }
}

// The person has this name now, or lost it after the day.
pub spec fn Directory.remembers(self, person: Id, username: Username, day: Day) -> Bool {
  @accounts.get(person)?.username == username or @usernames.lost_since(person, username, day + 1)
}
