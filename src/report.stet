// What the commands print.
import unicode
import ./notices { date_of }
import ./replay { Decision }

pub fn decision_table(decisions: [Decision]) -> Text {
  var rows: List<List<Text>> = [["DAY", "PERSON", "USERNAME", "ACCOUNT"]]
  var usernames = Map<Text, Text>()  // Each person's latest, to say which account was deleted.
  for decision in decisions {
    var outcome = "deleted"
    if decision.account is some(account) {
      usernames[decision.person] = account.username
      outcome = "{account.status.name}{if account.opened == decision.day { " (new)" } else { "" }}"
    }

    rows.push(["{date_of(decision.day)}", decision.person, usernames[decision.person], outcome])
  }

  unicode.format_table(rows, [])
}
