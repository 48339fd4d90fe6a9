// What each system gives a person at the end of a day. The slow models use these, so they call
// nothing of the program's.
import ./accounts { Standing }
import ./directory { Account }
import ./notices { Id }
import ./old_module { Step }
import ./replay { Decision }

pub fn by_old(steps: [Step], person: Id, day: Int) -> Standing? {
  steps.last_where(step => step.person == person and step.day <= day)?.standing
}

pub fn by_new(decisions: [Decision], person: Id, day: Int) -> Standing? {
  account(decisions, person, day)
    .map(has => Standing { username: has.username, status: has.status })
}

pub fn account(decisions: [Decision], person: Id, day: Int) -> Account? {
  decisions.last_where(made => made.person == person and made.day <= day)?.account
}
