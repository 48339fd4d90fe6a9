// Hands out usernames, and takes them back.
part proofs/usernames

import ./accounts { Days, Username }
import ./notices { Day, Id }
import ./old_module { OldModule }
import ./proposals { Proposals }
import ./reservations { Reservations }

pub data DeletedAccount { username: Username, day: Day }

pub type Usernames {
  pub readonly taken_by: Map<Username, Id> = Map(),  // who has each name, or has been promised it
  pub readonly promises: Map<Id, Username> = Map(),  // for accounts that are about to be opened
  pub readonly last_deleted: Map<Id, DeletedAccount> = Map(),
  pub readonly reservations: Reservations,
  proposals: Proposals = Proposals.new(),
}
  claim every person, username in @promises { @taken_by.get(username) == person }

pub data NoFreeName { person: Id }

NoFreeName is Shown {
  fn text(self) -> Text { "the Go module proposed no free username for {@person}" }
}

pub fn Usernames.new(waiting_days: Days) -> Usernames {
  Usernames { reservations: Reservations.new(waiting_days) }
}

// Promises each returner their last username, if it's free for them. Of several who want the same
// one, whoever had it last is asked first.
pub fn Usernames.offer_last(edit self, returners: [Id], day: Day) {
  proved require @promises.is_empty()
  proved require every person in returners { @last_deleted.has(person) }
  proved require every _, owner in @taken_by { not returners.has(owner) }
  claim every person, username in @promises {
    returners.has(person) and @is_released(username, person, day)
  }

  claim every person in returners { @has_offered(person, day) }
  claim @only_adds_promises_to(old self)
  claim identical(self, Usernames { ..old self, taken_by: @taken_by, promises: @promises })

  latest_first = returners.sorted_by(person => -@last_deleted[person].day)
  prove every person in latest_first { returners.has(person) }
  prove every person in returners { latest_first.has(person) }
  prove every at, person in latest_first {
    every earlier in latest_first[..at] { @last_deleted[person].day <= @last_deleted[earlier].day }
  }

  for at, person in latest_first {
    invariant @only_adds_promises_to(old self)
    invariant every done in latest_first[..at] { @has_offered(done, day) }
    invariant every promised, username in @promises {
      latest_first[..at].has(promised)
        and @last_deleted.get(promised)?.username == username
        and @is_released(username, promised, day)
    }

    username = copy @last_deleted[person].username
    if @is_free(username, person, day) { @promise(person, username) }
    prove if @is_released(username, person, day) {
      @taken_by.get(username) is some(owner) and @has_claim_to(owner, @last_deleted[person])
    }
  }
}

// Keeps the name for the person until their account is opened.
pub fn Usernames.promise(edit self, person: Id, username: Username) {
  proved require @can_give(username, person)
  claim if not (old @taken_by).has(username) or (old @promises).has(person) {
    @keeps_claims_of(old self)
  }

  @taken_by[username] = person
  @promises[person] = username
}

// Their account has been opened with this name.
pub fn Usernames.give(edit self, person: Id, username: Username) {
  proved require @can_give(username, person)

  @taken_by[username] = person
  _ = @promises.swap_remove(person)
}

// The name that the person was promised, or else the Go module's first proposal that's free. One
// must be, unless it repeats itself.
//
// So that namesakes don't all go through the same names, a proposal that's chosen or skipped isn't
// tried again until it may be free. It comes back in just these ways:
// - A taken name does when its account is deleted, in `take_back`.
// - A reserved name does after its reservation's last day.
// - It does so early if a former owner's holds change, in `set_hold`.
// - It does so early if a former owner is the one choosing, since it may be reserved only for them.
pub fn Usernames.choose(edit self, person: Id, full_name: Str, day: Day) -> Username {
  proved require if @promises.get(person) is some(name) { @is_released(name, person, day) }
  claim if succeeds {
    @can_give(result, person) and @is_released(result, person, day)
  }

  claim identical(self, Usernames { ..old self, proposals: @proposals })

  if @promises.get(person) is some(username) { return username }

  @put_back_names_of(person)
  stem = OldModule.propose_username(full_name, 0)
  for _ in 0..=@taken_by.size + @reservations.name_count() {
    username = @proposals.take_next(stem, full_name, day)
    if @is_free(username, person, day) { return username }

    if not @taken_by.has(username) and @reservations.against(person, username) is some(last) {
      @proposals.put_back_after(last, username)
    }
  }

  fail NoFreeName { person }
}

// Their account has been deleted, so its name is reserved.
pub fn Usernames.take_back(edit self, person: Id, username: Username, day: Day) {
  proved require @taken_by.get(username) == person and not @promises.has(person)

  _ = @taken_by.swap_remove(username)
  @proposals.put_back(username)
  @reservations.add(person, username, day)
  @last_deleted[person] = DeletedAccount { username, day }
}

// With no last day, the person has no hold.
pub fn Usernames.set_hold(edit self, person: Id, last: Day?) {
  @reservations.set_hold(person, last)
  @put_back_names_of(person)
}

fn Usernames.put_back_names_of(edit self, person: Id) {
  for username in @reservations.former_names(person) { @proposals.put_back(username) }
}

// A name is never reserved against its own former owner.
fn Usernames.is_free(self, username: Username, applicant: Id, day: Day) -> Bool {
  claim result == (not @is_taken(username, applicant) and @is_released(username, applicant, day))

  if @is_taken(username, applicant) { return false }
  last = @reservations.against(applicant, username) else return true
  last < day
}

fn Usernames.is_taken(self, username: Username, applicant: Id) -> Bool {
  @taken_by.get(username) is some(owner) and owner != applicant
}
