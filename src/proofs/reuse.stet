// Why a Register answers as the notices and the decisions do.
part of reuse

// Each person's list has only their own notices, and says what the whole list does about them.
spec fn are_grouped(grouped: Map<Id, List<Notice>>, arrivals: [Notice]) -> Bool {
  every person: Id {
    match grouped.get(person) {
      some(mine) => mine.all(notice => notice.person == person) and every record: Id {
        every day: Day {
          version_on(mine, person, record, day) == version_on(arrivals, person, record, day)
        }
      }
      none => every record: Id {
        every day: Day { version_on(arrivals, person, record, day) is none }
      }
    }
  }
}
