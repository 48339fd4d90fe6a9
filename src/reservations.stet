// Who has lost each username, and how long it stays reserved for them.
import sorted { SortedMap }
import ./accounts { Days, Username }
import ./notices { Day, Id }

// A name's former owners, with the last day of each one's reservation. That's negated, so that the
// longest comes first.
type Owners = SortedMap<(Int, Id), ()>

// No former owner is ever forgotten, since a hold can arrive at any time.
pub type Reservations {
  pub readonly waiting_days: Days,
  pub readonly holds: Map<Id, Day> = Map(),        // the last day of each person's holds
  deletions: Map<Id, Map<Username, Day>> = Map(),  // when each person last lost each name
  owners: Map<Username, Owners> = Map(),
}
  claim every _, owners in @owners { owners.is_valid() }
  claim every owner: Id {
    every username: Username { lists(@owners, username, owner, @last_day(owner, username)) }
  }

// The owner is listed under the name with just that day, or not at all.
spec fn lists(owners: Map<Username, Owners>, username: Username, owner: Id, last: Int?) -> Bool {
  every key: Int {
    (owners.get(username) is some(listed) and listed.has((key, owner))) == (last == -key)
  }
}

pub spec fn Reservations.lost_on(self, owner: Id, username: Username) -> Day? {
  if @deletions.get(owner) is some(lost) { lost.get(username) } else { none }
}

spec fn Reservations.last_day(self, owner: Id, username: Username) -> Int? {
  lost = @lost_on(owner, username) else return none
  end_of_reservation(lost, @waiting_days, @holds.get(owner))
}

fn end_of_reservation(lost: Day, waiting_days: Days, held_through: Day?) -> Int {
  max(lost + waiting_days, held_through else lost)
}

pub fn Reservations.new(waiting_days: Days) -> Reservations { Reservations { waiting_days } }

pub fn Reservations.name_count(self) -> Size { @owners.size }

pub fn Reservations.former_names(self, owner: Id) -> List<Username> {
  @deletions.get(owner)?.keys() else []
}

// The last day on which the name is waiting or on hold for anybody but the applicant.
pub fn Reservations.against(self, applicant: Id, username: Username) -> Int? {
  claim every owner: Id {
    if owner != applicant and @last_day(owner, username) is some(theirs) {
      result is some(last) and theirs <= last
    }
  }

  claim result is none
    or any owner: Id { owner != applicant and @last_day(owner, username) == result }

  prove every owner: Id {
    if @last_day(owner, username) is some(last) {
      @owners.get(username) is some(listed) and listed.has((-last, owner))
    }
  }

  listed = try @owners.get(username)
  for entry in listed.iter() {
    prove listed.has(entry.key)
    if entry.key.1 != applicant { return -entry.key.0 }
  }

  none
}

pub fn Reservations.add(edit self, owner: Id, username: Username, day: Day) {
  edit lost = @deletions.get_or_insert(owner, Map()).get_or_insert(username, day)
  before = end_of_reservation(lost, @waiting_days, @holds.get(owner))
  lost = max(lost, day)
  after = end_of_reservation(lost, @waiting_days, @holds.get(owner))
  relist(edit @owners, username, owner, before, after)
}

// This lengthens or shortens the reservation of every name that the owner has had.
pub fn Reservations.set_hold(edit self, owner: Id, last: Day?) {
  claim every person: Id {
    @holds.get(person) == if person == owner { last } else { (old @holds).get(person) }
  }

  previous = if last is some(day) { @holds.put(owner, day) } else { @holds.swap_remove(owner) }
  names = @deletions.get(owner) else return
  for username, lost in names {
    invariant every _, listed in @owners { listed.is_valid() }
    invariant every person: Id {
      every name: Username {
        is_done = person == owner and not _rest.has(name)
        lists(@owners, name, person, (if is_done { self } else { old self }).last_day(person, name))
      }
    }

    before = end_of_reservation(lost, @waiting_days, previous)
    after = end_of_reservation(lost, @waiting_days, last)
    relist(edit @owners, username, owner, before, after)
  }
}

fn relist(
  edit owners: Map<Username, Owners>,
  username: Username,
  owner: Id,
  before: Int,
  after: Int,
) {
  edit listed = owners.get_or_insert(username, SortedMap.new())
  _ = listed.remove((-before, owner))
  _ = listed.put((-after, owner), ())
}
