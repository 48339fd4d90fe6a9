// Runs notices through the new rules. It visits only the days on which something can change, so a
// date far in the future costs nothing.
import sorted { SortedMap }
import ./accounts { Policy }
import ./directory { Account, Directory }
import ./notices { Day, Id, Notice }

// What a person has from this day on. With no account, theirs was deleted.
pub data Decision { day: Day, person: Id, account: Account? }

type Replay {
  directory: Directory,
  // People are reviewed in the order that they were first heard of, which settles who gets a name.
  ranks: Map<Id, Int> = Map(),
  agenda: SortedMap<(Day, Int), Id> = SortedMap.new(),
  decisions: List<Decision> = [],
}

// Returns every change to an account, in order of day, with at most one for a person on a day.
pub fn decide(arrivals: [Notice], policy: Policy) -> List<Decision> {
  require notices.are_in_arrival_order(arrivals)

  var replay = Replay { directory: Directory.new(policy) }
  for notice in arrivals {
    replay.review_before(notice.received)
    replay.directory.receive(notice)
    rank = replay.ranks.get_or_insert(notice.person, replay.ranks.size)
    _ = replay.agenda.put((notice.received, rank), notice.person)
  }

  replay.review_before(Int.max_value())
  replay.decisions
}

fn Replay.review_before(edit self, end: Int) {
  while @agenda.first() is some(due) and due.key.0 < end {
    entry = @agenda.pop_first() else panic("the agenda has a first entry")
    (day, rank) = entry.key
    @review(entry.value, day)
    if @directory.next_review(entry.value, day) is some(next) {
      _ = @agenda.put((next, rank), entry.value)
    }
  }
}

fn Replay.review(edit self, person: Id, day: Day) {
  before: Account? = copy @directory.accounts.get(person)
  @directory.review(person, day)
  account: read Account? = @directory.accounts.get(person)
  if account != before { @decisions.push(Decision { day, person, account }) }
}
