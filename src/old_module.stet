// The identity team's older Go module, which is in oldaccounts/.

// Whatever Go proposes is tested against this as it crosses.
pub type Username = Text where is_username(it)

fn is_username(text: Str) -> Bool {
  text.get(0) is some('a'..='z') and text.bytes.all(byte => byte is 'a'..='z' | '0'..='9')
}

pub port OldModule {
  // The name to try after `refused` earlier ones. It knows nothing of which names are taken.
  propose_username(full_name: Str, refused: Size) readonly -> Username
}
