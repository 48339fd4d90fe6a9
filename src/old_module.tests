// These tests call the real Go module.
import ./samples { hold, job, sent, short_policy, suspension }

test "a proposal is an initial and a surname, numbered after the first" {
  expect [0, 1, 9].map(refused => OldModule.propose_username("Jo Smith", refused))
    == ["jsmith", "jsmith2", "jsmith10"]
}

test "any name is spelled with the letters a to z" {
  (full_name, username) = each(
    ("Émile van der Weiß", "eweiss"),
    ("  Siobhán   O'Brien-Hall ", "sobrienh"),
    ("Teller", "teller"),
    ("王 芳", "user"),
  )
  expect OldModule.propose_username(full_name, 0) == username
}

test "proposals are valid, and never repeat" (full_name: Text, refused: u16, further: u16) {
  expect OldModule.propose_username(full_name, Int(refused))
    != OldModule.propose_username(full_name, Int(refused) + Int(further) + 1)
}

test "the first proposal decides the rest, and no two series meet" (full_name: Text, refused: u16) {
  stem = OldModule.propose_username(full_name, 0)
  expect stem.bytes.all(byte => byte.is_letter())
  expect OldModule.propose_username(full_name, Int(refused) + 1) == "{stem}{Int(refused) + 2}"
}

fn log_of(arrivals: [Notice]) -> List<Text> {
  OldModule.run(arrivals, short_policy, notices.end_of_calendar).map(step => match step.standing {
    some(has) => "{step.day} {has.username} {has.status.name}: {step.cause}"
    none => "{step.day} deleted: {step.cause}"
  })
}

test "an orderly career goes as it should" {
  expect log_of([
    sent(0, "a", "E", job(2, 8)),
    sent(3, "a", "S", suspension(4, none)),
    sent(6, "a", "S", :withdrawal),
    sent(9, "a", "E", job(2, 19)),
    sent(25, "a", "H", hold(25, 39)),
  ])
    == [
      "2 jsmith active: E began",
      "4 jsmith suspended: S began",
      "6 jsmith active: S withdrawn",
      "20 jsmith retained: E ended",
      "40 deleted: H ended",
    ]
}

test "a run stops at its last day" {
  arrivals = [sent(0, "a", "E", job(0, 4)), sent(50, "b", "E", job(50, none))]
  expect OldModule.run(arrivals, short_policy, 5).map(step => step.day) == [0, 5]
  expect OldModule.run(arrivals, short_policy, 50).map(step => step.day) == [0, 5, 15, 50]
}

// The rest pin down the module's faults, which the comparison depends on.

test "the end of an old contract shuts off the new job's account" {
  expect log_of([sent(0, "a", "C", job(0, 10)), sent(5, "a", "E", job(8, none))])
    == ["0 jsmith active: C began", "11 jsmith retained: C ended", "21 deleted: retention ran out"]
}

test "the end of a suspension reopens a leaver's account" {
  expect log_of([sent(0, "a", "E", job(0, 5)), sent(2, "a", "S", suspension(2, 8))]).last()
    == "9 jsmith active: S ended"
}

test "a notice that its withdrawal overtook opens an account" {
  late = Notice { ..sent(0, "a", "E", job(9, none)), received: 5 }
  expect log_of([sent(3, "a", "E", :withdrawal), late]) == ["9 jsmith active: E began"]
}

test "a hold on a deleted account is dropped, and a name waits even for its owner" {
  earlier = [sent(0, "a", "E", job(0, 4)), sent(16, "a", "H", hold(16, none))]
  expect log_of(earlier + [sent(36, "b", "E", job(36, none))]).last() == "36 jsmith active: E began"
  expect log_of(earlier + [sent(35, "a", "F", job(35, none))]).last()
    == "35 jsmith2 active: F began"
}
