// What has to be done to the real accounts on the day of a changeover.
import ./accounts { Policy, Status }
import ./changeover { Changeover }
import ./notices { Id, Notice }
import ./old_module { Standing, Username }
import ./replay { Decision }

pub data Item {
  person: Id,
  before: Standing?,    // at the end of the eve
  after: Standing?,     // at the end of the day
  formerly: Username?,  // their last username, if an account is opened under another
}

// A plan lists these in this order.
pub type Action = close | suspend | activate | open | delete

table action_for(before: Status?, after: Status?) -> Action {
  _    | none             => :delete
  none | _                => :open
  _    | some(:retained)  => :close
  _    | some(:suspended) => :suspend
  _    | some(:active)    => :activate
}

pub fn Item.action(self) -> Action { action_for(@before?.status, @after?.status) }

// Returns the items by action, and then by person.
pub fn draw_up(arrivals: [Notice], policy: Policy, changeover: Changeover) -> List<Item> {
  items_in(replay.decide(arrivals, policy, changeover), changeover)
}

fn items_in(decisions: [Decision], changeover: Changeover) -> List<Item> {
  last_usernames = changeover.last_usernames()
  var on_eve = Map<Id, Standing?>(), items = List<Item>()
  for made in decisions {
    after = made.standing()
    if made.day < changeover.day { on_eve[made.person] = after }

    before = on_eve.get(made.person) else none
    if made.day == changeover.day and after != before {
      last = last_usernames.get(made.person)
      formerly = if after is some(has) and last != has.username { last } else { none }
      items.push(Item { person: made.person, before, after, formerly })
    }
  }

  items.sort_by(item => (Int(item.action()), item.person[..]))
  items
}
