// What the commands print.
import csv
import io
import unicode
import ./accounts { Standing }
import ./comparison { Comparison, Difference, Effect }
import ./notices { Day, Id, Period, date_of }
import ./plan
import ./replay { Decision }

// The decisions before a changeover are the old module's, and are left out.
pub fn decision_table(decisions: [Decision], changeover_day: Day?) -> Text {
  var rows: List<List<Text>> = [["DAY", "PERSON", "USERNAME", "ACCOUNT"]]
  for decision in decisions {
    if changeover_day is some(day) and decision.day < day { continue }

    username = decision.account?.username
      else decision.last_username
      else panic("a deleted account is its owner's last")
    var outcome = "deleted"
    if decision.account is some(account) {
      outcome = "{account.status.name}{if account.opened == decision.day { " (new)" } else { "" }}"
    }

    rows.push(["{date_of(decision.day)}", decision.person, username, outcome])
  }

  unicode.format_table(rows, [])
}

pub fn plan_table(items: [plan.Item]) -> Text {
  if items.is_empty() { return "Nothing to change.\n" }

  var rows: List<List<Text>> = [["ACTION", "PERSON", "BEFORE", "AFTER", "NOTE"]]
  for item in items {
    note: Text = if item.formerly is some(username) { "formerly {username}" } else { "" }
    rows.push([item.action().name, item.person, describe(item.before), describe(item.after), note])
  }

  unicode.format_table(rows, []) + "\nAccounts to change: {items.size}\n"
}

data Line { person: Id, period: Period, cells: List<Text> }

// A step of the old module's starts a new difference, even if it changes nothing that's printed.
fn lines_for(differences: [Difference]) -> List<Line> {
  var lines = List<Line>()
  for found in differences {
    cells = details(found)
    if edit lines.last() is some(line)
        and line.person == found.person
        and line.period.last == found.period.first - 1
        and line.cells == cells {
      line.period.last = found.period.last
    } else {
      lines.push(Line { person: found.person, period: found.period, cells })
    }
  }

  lines
}

// One line for each run of days, and then the totals.
pub fn difference_table(compared: Comparison) -> Text {
  people = "{compared.people} {if compared.people == 1 { "person" } else { "people" }}"
  if compared.differences.is_empty() { return "No differences for {people}.\n" }

  var rows: List<List<Text>> = [["PERSON", "FROM", "TO", "OLD", "NEW", "DIFFERENCE", "WHY"]]
  for line in lines_for(compared.differences) {
    to: Text = if line.period.last is some(last) { "{date_of(last)}" } else { "onward" }
    rows.push([line.person, "{date_of(line.period.first)}", to] + line.cells)
  }

  var totals = List<List<Text>>()
  for effect in Effect.all {
    affected = count_people(compared, found => found.effect() == effect)
    if affected > 0 { totals.push(["{affected}", effect.title]) }
  }

  unicode.format_table(rows, [])
    + "\nTreated differently: {count_people(compared, _ => true)} of {people}\n"
    + unicode.format_table(totals, [:right])
}

// CSV with one row for each person and day. A difference with no end is listed to the last change.
pub fn write_each_day(compared: Comparison, add: fn([u8]) fails io.Error) {
  var sheet = csv.Writer.for_people(',', line_ending: :lf)
  sheet.write_row(["day", "person", "old", "new", "difference", "why"])
  add(sheet.take_text())
  for found in compared.differences {
    last = found.period.last else compared.last_change else panic("it began with a change")
    cells = details(found)
    for day in found.period.first..=last {
      sheet.write_cell("{date_of(day)}")
      sheet.write_cell(found.person)
      for cell in cells { sheet.write_cell(cell) }
      sheet.end_row()
      add(sheet.take_text())
    }
  }
}

fn count_people(compared: Comparison, counts: fn(Difference) -> Bool) -> Int {
  var people = Set<Text>()
  for found in compared.differences {
    if counts(found) { people.add(found.person) }
  }

  people.size
}

fn details(found: Difference) -> List<Text> {
  [describe(found.by_old), describe(found.by_new), found.effect().title, why(found)]
}

fn describe(standing: Standing?) -> Text {
  if standing is some(has) { "{has.username} {has.status.name}" } else { "no account" }
}

fn why(found: Difference) -> Text {
  var parts = List<Text>()
  if found.by_old?.status != found.by_new?.status {
    parts.push("old: {found.old_cause else "never opened"}")
  }

  if found.reused is some(reused) {
    parts.push(match reused.reason {
      :records_hold => "{reused.username} was on hold for {reused.former_owner}"
      :still_owned => "{reused.username} still belonged to {reused.former_owner}"
      :waiting_period => "{reused.username} was waiting after {reused.former_owner}"
    })
  }

  parts.join("; ")
}
