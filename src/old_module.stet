// The identity team's older Go module, which is in oldaccounts/.
import ./accounts { Policy, Standing, Username }
import ./notices { Day, Id, Notice }

// What a person has after one of the old module's steps. With no standing, theirs was deleted.
pub data Step { day: Day, person: Id, standing: Standing?, cause: Text }

pub port OldModule {
  // The name to try after `refused` earlier ones. It knows nothing of which names are taken. Full
  // names with the same first proposal get the same later ones, and other names share none of them.
  propose_username(full_name: Str, refused: Size) readonly -> Username

  // Runs a new instance of the module to the end of `last_day`. Returns each step that changed an
  // account, in order.
  run(arrivals: [Notice], policy: Policy, last_day: Day) readonly -> List<Step>
}
