import ./accounts { Status }
import ./notices { Period }
import ./reuse { Reservation }

fn has(username: Str, status: Status) -> Standing? { Standing { username, status } }

fn difference(
  by_old: Standing?,
  by_new: Standing?,
  reservation: Reservation? = none,
) -> Difference {
  Difference {
    person: "p",
    period: Period { first: 0, last: 0 },
    by_old,
    by_new,
    old_cause: "C ended",
    reservation,
  }
}

const on_hold = Reservation { username: "a", former_owner: "q", reason: :records_hold }

test "each kind of difference is printed with its label and its reasons" {
  differences = [
    difference(has("a", :retained), has("a", :active)),
    difference(has("a", :active), has("a", :suspended)),
    difference(has("a", :active), has("b", :retained), on_hold),
    difference(none, has("a", :suspended)),
    difference(has("a", :retained), none),
    difference(has("a", :retained), has("a", :suspended)),
    difference(has("a", :active), has("b", :active), on_hold),
    difference(has("a", :active), has("b", :active)),
  ]
  expect differences.map(found => details(found).join(" | ")) == [
    "a retained | a active | locked out | old: C ended",
    "a active | a suspended | suspension missed | old: C ended",
    "a active | b retained | left open | old: C ended; a was on hold for q",
    "no account | a suspended | account missing | old: C ended",
    "a retained | no account | account left over | old: C ended",
    "a retained | a suspended | off for another reason | old: C ended",
    "a active | b active | reserved name reused | a was on hold for q",
    "a active | b active | other username | ",
  ]
}
