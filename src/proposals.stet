// The Go module's proposals so far, so that a newcomer needn't go through every namesake's.
import sorted { SortedMap }
import ./old_module { OldModule, Username }

// Everybody with the same first proposal, or stem, gets the same series.
data Series { asked: Size = 0, unused: SortedMap<Size, Username> = SortedMap.new() }
data Place { stem: Username, position: Size }

pub type Proposals { series: Map<Username, Series> = Map(), places: Map<Username, Place> = Map() }

pub fn Proposals.new() -> Proposals { Proposals {} }

// The earliest proposal so far that nobody has, and that's allowed.
pub fn Proposals.first_unused(self, stem: Username, is_allowed: fn(Username) -> Bool) -> Username? {
  claim if result is some(username) { is_allowed(username) }

  for entry in (try @series.get(stem)).unused.iter() {
    if is_allowed(entry.value) { return entry.value }
  }

  none
}

// Asks Go for the next in the series.
pub fn Proposals.ask(edit self, stem: Username, full_name: Str) -> Username {
  edit series = @series.get_or_insert(stem, Series {})
  username = OldModule.propose_username(full_name, series.asked)
  @places[username] = Place { stem, position: series.asked }
  _ = series.unused.put(series.asked, username)
  series.asked += 1
  username
}

// An inherited name has no place until Go proposes it.
pub fn Proposals.mark_used(edit self, username: Username) {
  place = @places.get(username) else return
  _ = @series[place.stem].unused.remove(place.position)
}

pub fn Proposals.mark_unused(edit self, username: Username) {
  place = @places.get(username) else return
  _ = @series[place.stem].unused.put(place.position, username)
}
