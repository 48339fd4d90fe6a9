// The identity team's older Go module, which is in oldaccounts/.
import ./accounts { Policy, Status }
import ./notices { Day, Id, Notice }

// Whatever Go proposes is tested against this as it crosses.
pub type Username = Text where is_username(it)

fn is_username(text: Str) -> Bool {
  text.get(0) is some('a'..='z') and text.bytes.all(byte => byte is 'a'..='z' | '0'..='9')
}

pub data Standing { username: Username, status: Status }

// What a person has after one of the old module's steps. With no standing, theirs was deleted.
pub data Step { day: Day, person: Id, standing: Standing?, cause: Text }

pub port OldModule {
  // The name to try after `refused` earlier ones. It knows nothing of which names are taken. Full
  // names with the same first proposal get the same later ones, and other names share none of them.
  propose_username(full_name: Str, refused: Size) readonly -> Username

  // Runs a new instance of the module to the end of `last_day`. Returns each step that changed an
  // account, in order.
  run(arrivals: [Notice], policy: Policy, last_day: Day) readonly -> List<Step>
}
