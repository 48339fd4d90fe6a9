// The Go module's proposals that may be free, so that a newcomer needn't go through every name that
// a namesake has or has reserved.
import sorted { SortedMap, SortedSet }
import ./accounts { Username }
import ./notices { Day }
import ./old_module { OldModule }

// Everybody with the same first proposal, or stem, gets the same series.
data Series { asked: Size = 0, candidates: SortedMap<Size, Username> = SortedMap.new() }
data Place { stem: Username, position: Size }

pub type Proposals {
  series: Map<Username, Series> = Map(),
  places: Map<Username, Place> = Map(),
  set_aside: SortedSet<(Int, Username)> = SortedSet.new(),  // each is put back after that day
}

pub fn Proposals.new() -> Proposals { Proposals {} }

// The earliest in the series that has been put back, or else Go's next. It isn't offered again
// until it's put back.
pub fn Proposals.take_next(edit self, stem: Username, full_name: Str, day: Day) -> Username {
  while @set_aside.first() is some((last, _)) and last < day {
    (_, username) = @set_aside.pop_first() else panic("the set has a first entry")
    @put_back(username)
  }

  edit series = @series.get_or_insert(stem, Series {})
  if series.candidates.pop_first() is some(entry) { return entry.value }

  username = OldModule.propose_username(full_name, series.asked)
  @places[username] = Place { stem, position: series.asked }
  series.asked += 1
  username
}

// An inherited name has no place until Go proposes it.
pub fn Proposals.put_back(edit self, username: Username) {
  place = @places.get(username) else return
  _ = @series[place.stem].candidates.put(place.position, username)
}

pub fn Proposals.put_back_after(edit self, last: Int, username: Username) {
  _ = @set_aside.add((last, username))
}
