// Whose account is to be reviewed on which day.
import sorted { SortedMap }
import ./notices { Day, Id }

pub data Appointment { day: Day, person: Id }

pub type Agenda {
  // People are reviewed in the order that they were first heard of, which settles who gets a name.
  ranks: Map<Id, Int> = Map(),
  queue: SortedMap<(Day, Int), Id> = SortedMap.new(),
}
  claim @queue.is_valid()
  claim every entry in @queue.entries() { @ranks.get(entry.value) == entry.key.1 }

  // No two people share a rank, so nobody's appointment can replace somebody else's.
  claim every one, rank in @ranks {
    rank < @ranks.size and every other, other_rank in @ranks { one == other or rank != other_rank }
  }

pub spec fn Agenda.has(self, person: Id, day: Day) -> Bool {
  @ranks.get(person) is some(rank) and @queue.has((day, rank))
}

pub fn Agenda.new() -> Agenda {
  claim every person: Id {
    every day: Day { not result.has(person, day) }
  }

  Agenda {}
}

pub fn Agenda.add(edit self, person: Id, day: Day) {
  claim every other: Id {
    every due: Day {
      @has(other, due) == ((old self).has(other, due) or (other == person and due == day))
    }
  }

  rank = @ranks.get_or_insert(person, @ranks.size)
  _ = @queue.put((day, rank), person)
}

// The day of the earliest appointment.
pub fn Agenda.next_day(self) -> Day? {
  claim if result is some(first) {
    any person: Id { @has(person, first) }
  }

  claim every person: Id {
    every day: Day {
      if @has(person, day) { result is some(first) and first <= day }
    }
  }

  (try @queue.first()).key.0
}

// Who has each appointment up to and including the day, in their order.
pub fn Agenda.people_through(self, day: Day) -> List<Id> {
  claim every person: Id {
    every due: Day {
      if @has(person, due) and due <= day { result.has(person) }
    }
  }

  var people = List<Id>()
  for entry in @queue.iter() {
    invariant every due in @queue.entries() { people.has(due.value) or _rest.entries().has(due) }

    if entry.key.0 > day { break }
    people.push(entry.value)
  }

  people
}

// Removes and returns the earliest appointment, unless there's none before `end`.
pub fn Agenda.take_before(edit self, end: Int) -> Appointment? {
  claim if result is some(taken) { taken.day < end and (old self).has(taken.person, taken.day) }
  claim every person: Id {
    every day: Day {
      @has(person, day) == ((old self).has(person, day) and result != Appointment { day, person })
    }
  }

  claim every person: Id {
    every day: Day {
      if @has(person, day) {
        if result is some(taken) { taken.day <= day } else { end <= day }
      }
    }
  }

  if (try @queue.first()).key.0 >= end { return none }
  entry = @queue.pop_first() else panic("the queue has a first entry")
  Appointment { day: entry.key.0, person: entry.value }
}
