// These tests call the real Go module.

test "a proposal is an initial and a surname, numbered after the first" {
  expect [0, 1, 9].map(refused => OldModule.propose_username("Jo Smith", refused))
    == ["jsmith", "jsmith2", "jsmith10"]
}

test "any name is spelled with the letters a to z" {
  (full_name, username) = each(
    ("Émile van der Weiß", "eweiss"),
    ("  Siobhán   O'Brien-Hall ", "sobrienh"),
    ("Teller", "teller"),
    ("王 芳", "user"),
  )
  expect OldModule.propose_username(full_name, 0) == username
}

test "proposals are valid, and never repeat" (full_name: Text, refused: u16, further: u16) {
  expect OldModule.propose_username(full_name, Int(refused))
    != OldModule.propose_username(full_name, Int(refused) + Int(further) + 1)
}
