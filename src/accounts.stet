// The terms that the old module and the new rules have in common.

// No longer than the whole calendar, from the year 0 to 9999.
pub type Days = Int where 0 <= it <= 3_652_425

pub data Policy {
  retention_days: Days,  // how long a closed account is kept
  waiting_days: Days,    // how long its name stays reserved after the day of deletion
}

// A retained account is closed because no engagement covers the day, but it still exists.
pub type Status = active | suspended | retained
