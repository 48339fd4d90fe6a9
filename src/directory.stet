// The new rules: each account is decided from its owner's dated records.
import ./accounts { Policy, Status }
import ./notices { Day, Id, Notice }
import ./old_module { OldModule, Username }
import ./records { Records, sooner }

pub data Account {
  username: Username,
  opened: Day,
  status: Status,
  since: Day,                           // when it got this status
  passed_over: List<Reservation> = [],  // the earlier proposals that were unused, but reserved
}

// Why a name that nobody has can't be given out.
pub data Reservation { username: Username, former_owner: Id, reason: Reason }
pub type Reason = waiting_period | records_hold

data Deletion { person: Id, day: Day }

pub type Directory {
  pub readonly policy: Policy,
  pub readonly people: Map<Id, Records> = Map(),
  pub readonly accounts: Map<Id, Account> = Map(),
  holders: Map<Username, Id> = Map(),
  // These are never forgotten, since a hold can arrive at any time.
  deletions: Map<Username, List<Deletion>> = Map(),
}

pub data NoFreeName { person: Id }

NoFreeName is Shown {
  fn text(self) -> Text { "the Go module proposed no free username for {@person}" }
}

pub fn Directory.new(policy: Policy) -> Directory { Directory { policy } }

// This changes no account. Review the person once all of the day's notices are in.
pub fn Directory.receive(edit self, notice: Notice) {
  @people.get_or_insert(notice.person, Records.new()).receive(notice)
}

pub fn Directory.is_active(self, person: Id) -> Bool {
  @accounts.get(person) is some(account) and account.status == :active
}

// Brings one person's account up to date.
pub fn Directory.review(edit self, person: Id, day: Day) {
  require @people.has(person)
  claim if succeeds {
    @is_active(person)
      == (@people[person].is_engaged(day) and not @people[person].is_suspended(day))
  }

  status = status_on(@people[person], day)
  if edit @accounts.get(person) is some(account) {
    if account.status != status {
      account.status = status
      account.since = day
    }

    if is_due_for_deletion(account, @people[person], day, @policy) {
      _ = @holders.swap_remove(account.username)
      @deletions.get_or_insert(account.username, []).push(Deletion { person, day })
      _ = @accounts.swap_remove(person)
    }
  } else if @people[person].engaged_as(day) is some(full_name) {
    (username, passed_over) = @choose_username(person, full_name, day)
    @holders[username] = person
    @accounts[person] = Account { username, opened: day, status, since: day, passed_over }
  }
}

// After a review, the next day on which another could change anything, unless a notice comes first.
pub fn Directory.next_review(self, person: Id, day: Day) -> Day? {
  require @people.has(person)

  var turn = @people[person].next_turn(day, @policy.retention_days)
  if @accounts.get(person) is some(account) and account.status == :retained {
    turn = sooner(turn, account.since + @policy.retention_days, after: day)
  }

  Day.of(try turn)  // A day after the year 9999 never comes.
}

fn status_on(known: Records, day: Day) -> Status {
  if not known.is_engaged(day) { return :retained }
  if known.is_suspended(day) { :suspended } else { :active }
}

// Retention has to have passed since the account closed, and also since the end of every
// engagement. Those differ when a notice is late or withdrawn.
fn is_due_for_deletion(account: Account, known: Records, day: Day, policy: Policy) -> Bool {
  account.status == :retained
    and account.since + policy.retention_days <= day
    and not known.is_expected(day - policy.retention_days)
    and not known.is_held(day)
}

// Takes the Go module's first proposal that's free. One must be, unless it repeats itself.
fn Directory.choose_username(
  self,
  person: Id,
  full_name: Str,
  day: Day,
) -> (Username, List<Reservation>) {
  var passed_over = List<Reservation>()
  for refused in 0..=@holders.size + @deletions.size {
    username = OldModule.propose_username(full_name, refused)
    if @holders.has(username) { continue }

    reservation = @reservation(username, person, day) else return (username, passed_over)
    passed_over.push(reservation)
  }

  fail NoFreeName { person }
}

// A name is never reserved against its own former owner.
fn Directory.reservation(self, username: Username, applicant: Id, day: Day) -> Reservation? {
  for deletion in try @deletions.get(username) {
    if deletion.person == applicant { continue }

    if @people[deletion.person].is_held(day) {
      return Reservation { username, former_owner: deletion.person, reason: :records_hold }
    }

    if day <= deletion.day + @policy.waiting_days {
      return Reservation { username, former_owner: deletion.person, reason: :waiting_period }
    }
  }

  none
}
