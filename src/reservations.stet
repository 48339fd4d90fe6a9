// Who has lost each username, and how long it stays reserved for them.
import sorted { SortedMap }
import ./accounts { Days, Username }
import ./notices { Day, Id }

// A name's former owners, with the last day of each one's reservation. That's negated, so that the
// longest comes first.
type LongestFirst = SortedMap<(Int, Id), ()>

// No former owner is ever forgotten, since a hold can arrive at any time.
pub type Reservations {
  pub readonly waiting_days: Days,
  pub readonly held_through: Map<Id, Day> = Map(),  // the last day of each person's holds
  deletions: Map<Id, Map<Username, Day>> = Map(),   // when each person last lost each name
  by_name: Map<Username, LongestFirst> = Map(),
}
  claim every _, listed in @by_name { listed.is_valid() }
  claim every owner: Id {
    every username: Username { lists(@by_name, username, owner, @last_day(owner, username)) }
  }

// The owner is listed under the name with just that day, or not at all.
spec fn lists(
  by_name: Map<Username, LongestFirst>,
  username: Username,
  owner: Id,
  last: Int?,
) -> Bool {
  every key: Int {
    (by_name.get(username) is some(listed) and listed.has((key, owner))) == (last == -key)
  }
}

pub spec fn Reservations.lost_on(self, owner: Id, username: Username) -> Day? {
  if @deletions.get(owner) is some(lost) { lost.get(username) } else { none }
}

spec fn Reservations.last_day(self, owner: Id, username: Username) -> Int? {
  lost = @lost_on(owner, username) else return none
  end_of_reservation(lost, @waiting_days, @held_through.get(owner))
}

fn end_of_reservation(lost: Day, waiting_days: Days, held_through: Day?) -> Int {
  max(lost + waiting_days, held_through else lost)
}

pub fn Reservations.new(waiting_days: Days) -> Reservations { Reservations { waiting_days } }

pub fn Reservations.name_count(self) -> Size { @by_name.size }

pub fn Reservations.former_names(self, owner: Id) -> List<Username> {
  @deletions.get(owner)?.keys() else []
}

// The last day on which the name is waiting or on hold for anybody but the applicant.
pub fn Reservations.against(self, applicant: Id, username: Username) -> Int? {
  claim every owner: Id {
    if owner != applicant and @last_day(owner, username) is some(theirs) {
      result is some(last) and theirs <= last
    }
  }

  claim result is none
    or any owner: Id { owner != applicant and @last_day(owner, username) == result }

  prove every owner: Id {
    if @last_day(owner, username) is some(last) {
      @by_name.get(username) is some(listed) and listed.has((-last, owner))
    }
  }

  listed = try @by_name.get(username)
  for entry in listed.iter() {
    prove listed.has(entry.key)
    if entry.key.1 != applicant { return -entry.key.0 }
  }

  none
}

pub fn Reservations.add(edit self, owner: Id, username: Username, day: Day) {
  edit lost = @deletions.get_or_insert(owner, Map()).get_or_insert(username, day)
  before = end_of_reservation(lost, @waiting_days, @held_through.get(owner))
  lost = max(lost, day)
  after = end_of_reservation(lost, @waiting_days, @held_through.get(owner))
  relist(edit @by_name, username, owner, before, after)
}

// This lengthens or shortens the reservation of every name that the owner has had.
pub fn Reservations.set_hold(edit self, owner: Id, last: Day?) {
  claim every person: Id {
    @held_through.get(person)
      == if person == owner { last } else { (old @held_through).get(person) }
  }

  previous = if last is some(day) {
    @held_through.put(owner, day)
  } else {
    @held_through.swap_remove(owner)
  }

  names = @deletions.get(owner) else return
  for username, lost in names {
    invariant every _, listed in @by_name { listed.is_valid() }
    invariant every person: Id {
      every name: Username {
        is_done = person == owner and not _rest.has(name)
        lists(
          @by_name,
          name,
          person,
          (if is_done { self } else { old self }).last_day(person, name),
        )
      }
    }

    before = end_of_reservation(lost, @waiting_days, previous)
    after = end_of_reservation(lost, @waiting_days, last)
    relist(edit @by_name, username, owner, before, after)
  }
}

fn relist(
  edit by_name: Map<Username, LongestFirst>,
  username: Username,
  owner: Id,
  before: Int,
  after: Int,
) {
  edit listed = by_name.get_or_insert(username, SortedMap.new())
  _ = listed.remove((-before, owner))
  _ = listed.put((-after, owner), ())
}
