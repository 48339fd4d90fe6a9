import time
import ./accounts { Policy, Status }
import ./notices { Period }
import ./reuse { ReusedName }
import ./samples { Drawn, Few, arrivals_of, quiet_day }

fn has(username: Str, status: Status) -> Standing? { Standing { username, status } }

fn difference(by_old: Standing?, by_new: Standing?, reused: ReusedName? = none) -> Difference {
  Difference {
    person: "p",
    period: Period { first: 0, last: 0 },
    by_old,
    by_new,
    old_cause: "C ended",
    reused,
  }
}

const on_hold = ReusedName { username: "a", former_owner: "q", reason: :records_hold }

test "each kind of difference is printed with its label and its reasons" {
  differences = [
    difference(has("a", :retained), has("a", :active)),
    difference(has("a", :active), has("a", :suspended)),
    difference(has("a", :active), has("b", :retained), on_hold),
    difference(none, has("a", :suspended)),
    difference(has("a", :retained), none),
    difference(has("a", :retained), has("a", :suspended)),
    difference(has("a", :active), has("b", :active), on_hold),
    difference(has("a", :active), has("b", :active)),
  ]
  expect differences.map(found => details(found).join(" | ")) == [
    "a retained | a active | locked out | old: C ended",
    "a active | a suspended | suspension missed | old: C ended",
    "a active | b retained | left open | old: C ended; a was on hold for q",
    "no account | a suspended | account missing | old: C ended",
    "a retained | no account | account left over | old: C ended",
    "a retained | a suspended | off for another reason | old: C ended",
    "a active | b active | reserved name reused | a was on hold for q",
    "a active | b active | other username | ",
  ]
}

test "only one person's runs are joined, and only with no day between them" {
  same = difference(has("a", :active), has("b", :active))
  runs: List<(Id, Day, Day?)> = [
    ("p", 0, 0),
    ("p", 1, 3),
    ("p", 4, 4),
    ("p", 6, 7),
    ("q", 8, 8),
    ("q", 9, none),
  ]
  differences = runs.map(((person, first, last)) => {
    Difference { ..same, person, period: Period { first, last } }
  })

  expect lines_for(differences).map(line => (line.person, line.period.first, line.period.last))
    == [("p", 0, 4), ("p", 6, 7), ("q", 8, none)]
}

fn day_in(cell: Str) -> Day {
  time.Date.parse(cell)?.day_number() else panic("it's a date")
}

// The cells of each line of the table, without its heading or its totals.
fn table_cells(compared: Comparison) -> List<List<Text>> {
  difference_table(compared).cut_text("\n\n").0.lines()[1..].map(line => {
    var cells = line.split_text("  ").map(cell => "{cell.trim()}").filter(cell => cell != "")
    cells.grow_to(7, "")
    cells
  })
}

test "the table has the same days as the CSV, in as few lines as it can" (
  drawn: List<Drawn>,
  retention_days: Few,
  waiting_days: Few,
) {
  arrivals = arrivals_of(drawn)
  var compared = comparison.compare(arrivals, Policy { retention_days, waiting_days })
  compared.cut_off(quiet_day(arrivals))
  var sheet = List<u8>()
  write_each_day(compared, bytes => sheet.extend(bytes))

  lines = table_cells(compared)
  var days = List<List<Text>>()
  for line in lines {
    for day in day_in(line[1])..=day_in(line[2]) {
      days.push(["{date_of(day)}", line[0]] + line[3..])
    }

    expect not lines.any(next => {
      next[0] == line[0] and day_in(next[1]) == day_in(line[2]) + 1 and next[3..] == line[3..]
    })
  }

  expect csv.rows(sheet.utf8_lossy(), ',')[1..] == days
}
