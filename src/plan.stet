// What has to be done to the real accounts on the day of a changeover.
import ./accounts { Policy, Standing, Status, Username }
import ./changeover { Changeover }
import ./notices { Day, Id, Notice }
import ./replay { Decision }
import ./rules { new_standing }

pub data Item {
  person: Id,
  before: Standing?,    // at the end of the eve
  after: Standing?,     // at the end of the day
  formerly: Username?,  // their last username, if an account is opened under another
}

// A plan lists these in this order.
pub type Action = close | suspend | activate | open | delete

table action_for(before: Status?, after: Status?) -> Action {
  _    | none             => :delete
  none | _                => :open
  _    | some(:retained)  => :close
  _    | some(:suspended) => :suspend
  _    | some(:active)    => :activate
}

pub fn Item.action(self) -> Action {
  claim match result {
    :close => @before is not none and @after?.status == :retained
    :suspend => @before is not none and @after?.status == :suspended
    :activate => @before is not none and @after?.status == :active
    :open => @before is none and @after is not none
    :delete => @after is none
  }

  action_for(@before?.status, @after?.status)
}

// Returns the items by action, and then by person.
pub fn draw_up(arrivals: [Notice], policy: Policy, changeover: Changeover) -> List<Item> {
  claim if succeeds {
    any replay.decide(given, used, start) returned decisions {
      given == arrivals
        and used == policy
        and start == changeover
        and rules.lists_each_change(result, decisions, changeover.day)
    }
  }

  items_in(replay.decide(arrivals, policy, changeover), changeover.day)
}

fn items_in(decisions: [Decision], changeover_day: Day) -> List<Item> {
  proved require rules.are_in_order(decisions)
  claim rules.lists_each_change(result, decisions, changeover_day)

  var on_eve = Map<Id, Standing?>(), items = List<Item>()
  for at, made in decisions {
    invariant rules.lists_each_change(items, decisions[..at], changeover_day)
    invariant every person: Id {
      (on_eve.get(person) else none) == new_standing(decisions[..at], person, changeover_day - 1)
    }

    prove if made.day <= changeover_day {
      new_standing(decisions[..at], made.person, changeover_day)
        == new_standing(decisions[..at], made.person, changeover_day - 1)
    } by {
      rules.undecided_day(decisions[..at], made.person, changeover_day)
    }

    after = made.standing()
    if made.day < changeover_day { on_eve[made.person] = after }

    before = on_eve.get(made.person) else none
    if made.day == changeover_day and after != before {
      last = made.last_username
      formerly = if before is none and last != after?.username { last } else { none }
      items.push(Item { person: made.person, before, after, formerly })
    }
  }

  items.sort_by(item => (Int(item.action()), item.person[..]))
  items
}
