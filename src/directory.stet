// The new rules: each account is decided from its owner's dated records.
import ./accounts { Policy, Status }
import ./notices { Day, Id, Notice }
import ./old_module { OldModule, Username }
import ./records { Records }

pub data Account {
  username: Username,
  opened: Day,
  status: Status,
  since: Day,  // when it got this status
}

pub type Directory {
  pub readonly policy: Policy,
  pub readonly people: Map<Id, Records> = Map(),
  pub readonly accounts: Map<Id, Account> = Map(),
  holders: Map<Username, Id> = Map(),
}

pub data NoFreeName { person: Id }

NoFreeName is Shown {
  fn text(self) -> Text { "the Go module proposed no free username for {@person}" }
}

pub fn Directory.new(policy: Policy) -> Directory { Directory { policy } }

// This changes no account. Review the person once all of the day's notices are in.
pub fn Directory.receive(edit self, notice: Notice) {
  @people.get_or_insert(notice.person, Records.new()).receive(notice)
}

pub fn Directory.is_active(self, person: Id) -> Bool {
  @accounts.get(person) is some(account) and account.status == :active
}

// Brings one person's account up to date.
pub fn Directory.review(edit self, person: Id, day: Day) {
  require @people.has(person)
  claim if succeeds {
    @is_active(person)
      == (@people[person].is_engaged(day) and not @people[person].is_suspended(day))
  }

  status = status_on(@people[person], day)
  if @accounts.get(person) is some(account) {
    if account.status != status {
      @accounts[person] = Account { ..account, status, since: day }
    }
  } else if @people[person].engaged_as(day) is some(full_name) {
    username = @choose_username(person, full_name)
    @holders[username] = person
    @accounts[person] = Account { username, opened: day, status, since: day }
  }
}

fn status_on(known: Records, day: Day) -> Status {
  if not known.is_engaged(day) { return :retained }
  if known.is_suspended(day) { :suspended } else { :active }
}

// Takes the Go module's first proposal that's free. One must be, unless it repeats itself.
fn Directory.choose_username(self, person: Id, full_name: Str) -> Username {
  for refused in 0..=@holders.size {
    username = OldModule.propose_username(full_name, refused)
    if not @holders.has(username) { return username }
  }

  fail NoFreeName { person }
}
