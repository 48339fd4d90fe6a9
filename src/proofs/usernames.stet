// The terms of the claims about Usernames.
part of usernames

pub spec fn Usernames.has_deleted(self, person: Id, username: Username, day: Day) -> Bool {
  @reservations.lost_on(person, username) == day
}

pub spec fn Usernames.lost_since(self, person: Id, username: Username, day: Int) -> Bool {
  @reservations.lost_on(person, username) is some(lost) and day <= lost
}

// Everybody else who had this name is past its waiting period, and has no hold.
pub spec fn Usernames.is_released(self, username: Username, applicant: Id, day: Day) -> Bool {
  every owner: Id {
    if owner != applicant and @reservations.lost_on(owner, username) is some(lost) {
      lost + @reservations.waiting_days < day
        and if @reservations.held_through.get(owner) is some(last) { last < day }
    }
  }
}

// Nobody else has the name, and the person has no promise of another.
pub spec fn Usernames.can_give(self, username: Username, person: Id) -> Bool {
  not @is_taken(username, person) and (@promises.get(person) else username) == username
}

// The owner has the name, or is promised it as their last, which they lost no sooner.
pub spec fn Usernames.has_claim_to(self, owner: Id, wanted: DeletedAccount) -> Bool {
  @taken_by.get(wanted.username) == owner
    and (@promises.get(owner) != wanted.username
      or (@last_deleted.get(owner) is some(theirs)
        and theirs.username == wanted.username
        and wanted.day <= theirs.day))
}

pub spec fn Usernames.keeps_claims_of(self, before: Usernames) -> Bool {
  every owner: Id {
    every _, wanted in before.last_deleted {
      if before.has_claim_to(owner, wanted) { @has_claim_to(owner, wanted) }
    }
  }
}

// If the person's last username is released, then they or somebody else has a claim to it.
pub spec fn Usernames.has_offered(self, person: Id, day: Day) -> Bool {
  if @last_deleted.get(person) is some(last) and @is_released(last.username, person, day) {
    any owner: Id { @has_claim_to(owner, last) }
  }
}

// Everybody keeps the name that they had taken, and any other that's now taken is promised.
pub spec fn Usernames.only_adds_promises_to(self, before: Usernames) -> Bool {
  every username, owner in before.taken_by { @taken_by.get(username) == owner }
    and every username, owner in @taken_by {
      before.taken_by.has(username) or @promises.get(owner) == username
    }
}
