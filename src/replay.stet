// Runs notices through the new rules. It visits only the days on which something can change, so a
// date far in the future costs nothing.
import ./accounts { Policy }
import ./agenda { Agenda }
import ./directory { Account, Directory }
import ./notices { Day, Id, Notice }

// What a person has from this day on. With no account, theirs was deleted.
pub data Decision { day: Day, person: Id, account: Account? }

type Replay { directory: Directory, agenda: Agenda = Agenda.new(), decisions: List<Decision> = [] }

// Returns every change to an account, in order of day, with at most one for a person on a day.
pub fn decide(arrivals: [Notice], policy: Policy) -> List<Decision> {
  require notices.are_in_arrival_order(arrivals)

  var replay = Replay { directory: Directory.new(policy) }
  for notice in arrivals {
    replay.review_before(notice.received)
    replay.directory.receive(notice)
    replay.agenda.add(notice.person, notice.received)
  }

  replay.review_before(Int.max_value())
  replay.decisions
}

fn Replay.review_before(edit self, end: Int) {
  while @agenda.take_before(end) is some(due) {
    @review(due.person, due.day)
    if @directory.next_review(due.person, due.day) is some(next) { @agenda.add(due.person, next) }
  }
}

fn Replay.review(edit self, person: Id, day: Day) {
  before: Account? = copy @directory.accounts.get(person)
  @directory.review(person, day)
  account: read Account? = @directory.accounts.get(person)
  if account != before { @decisions.push(Decision { day, person, account }) }
}
