// The terms that the old module and the new rules have in common.

// No longer than the whole calendar, from the year 0 to 9999.
pub type Days = Int where 0 <= it <= 3_652_425

pub data Policy {
  retention_days: Days,  // how long a closed account is kept
  waiting_days: Days,    // how long its name stays reserved after the day of deletion
}

// Whatever Go proposes is tested against this as it crosses.
pub type Username = Text where is_username(it)

fn is_username(text: Str) -> Bool {
  text.get(0) is some('a'..='z') and text.bytes.all(byte => byte is 'a'..='z' | '0'..='9')
}

// A retained account is closed because no engagement covers the day, but it still exists.
pub type Status = active | suspended | retained

pub data Standing { username: Username, status: Status }
