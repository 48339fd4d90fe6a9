// Finds the notices that have nothing to act on, such as one with a mistyped id: withdrawals that
// cancel nothing, and suspensions and holds for somebody with no engagement.
import ./notices { Day, Id, Notice }
import ./rules

// The older of two notices has the smaller one: by writing, then arrival, then place in the file.
type Seniority = (Day, Day, Size)

fn seniority(listed: [Notice], at: Size) -> Seniority {
  (listed[at].written, listed[at].received, at)
}

// Takes the notices in the file's order, and returns positions in it.
pub fn find(listed: [Notice]) -> List<Size> {
  claim every at: Size {
    result.has(at) == (at < listed.size and rules.needs_warning(listed, at))
  }

  claim every at in 1..result.size { result[at - 1] < result[at] }

  oldest = oldest_of_each_record(listed)
  engaged = people_with_engagements(listed)
  var found = List<Size>()
  for at, notice in listed {
    invariant every done: Size {
      found.has(done) == (done < at and rules.needs_warning(listed, done))
    }

    has_target = match notice.content {
      :engagement(_, _) => true
      :suspension(_) | :hold(_) => engaged.has(notice.person)
      :withdrawal => oldest.get((notice.person, notice.record)) is some(first)
        and seniority(listed, first) < seniority(listed, at)
    }

    if not has_target { found.push(at) }
  }

  found
}

fn people_with_engagements(listed: [Notice]) -> Set<Id> {
  claim every person: Id {
    result.has(person) == any notice in listed {
      notice.content is :engagement(_, _) and notice.person == person
    }
  }

  var people = Set<Id>()
  for notice in listed {
    if notice.content is :engagement(_, _) { people.add(notice.person) }
  }

  people
}

// The position of each record's oldest engagement, suspension or hold.
fn oldest_of_each_record(listed: [Notice]) -> Map<(Id, Id), Size> {
  claim are_oldest(result, listed, listed.size)

  var oldest = Map<(Id, Id), Size>()
  for at, notice in listed {
    invariant are_oldest(oldest, listed, at)

    if notice.content is :withdrawal { continue }
    edit first = oldest.get_or_insert((notice.person, notice.record), at)
    if seniority(listed, at) < seniority(listed, first) { first = at }
  }

  oldest
}

// Only the notices before `end` count.
spec fn are_oldest(oldest: Map<(Id, Id), Size>, listed: [Notice], end: Size) -> Bool {
  end <= listed.size
    and every key, first in oldest {
      first < end
        and listed[first].content is not :withdrawal
        and key == (listed[first].person, listed[first].record)
    }
    and every at in 0..end {
      listed[at].content is :withdrawal
        or (oldest.get((listed[at].person, listed[at].record)) is some(first)
          and not rules.is_older(listed, at, first))
    }
}
