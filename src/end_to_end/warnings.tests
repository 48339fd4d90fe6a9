// The warnings about notices that have nothing to act on: a slow model, and then examples.
import server/scenarios { CommandResult, run_command }
import ../main { with_tool }
import ../samples { header }

// With so few ids and days, rows often share a record, and tie on either date.
data DrawnRow { is_al: Bool, record: DrawnRecord, is_withdrawal: Bool, written: Two, delay: Two }
type DrawnRecord = engagement | suspension | hold
type Two = Int where 0 <= it <= 2

fn DrawnRow.person(self) -> Str {
  if @is_al { "al" } else { "jo" }
}

fn DrawnRow.line(self) -> Text {
  rest = if @is_withdrawal { "withdrawal,,," } else { "{@record.name},2026-02-01,,Jo Smith" }
  "2026-01-1{@written + @delay},2026-01-1{@written},{@person()},{@record.name},{rest}\n"
}

// A slow model. It puts the rows in order of arrival, and then of writing, and looks back from each
// withdrawal. For the other rows, it looks through the whole file.
fn warnings_for(rows: [DrawnRow]) -> Text {
  oldest_first = List
    .filled_by(rows.size, at => at)
    .sorted_by(at => rows[at].written + rows[at].delay)
    .sorted_by(at => rows[at].written)
  var warnings = ""
  for at, row in rows {
    older = oldest_first[..oldest_first.find(at) else panic("every row is there")]
    has_record = older.map(other => rows[other]).any(other => {
      not other.is_withdrawal and other.is_al == row.is_al and other.record == row.record
    })

    if row.is_withdrawal and not has_record {
      warnings.add("joiners: warning: line {at + 2}: the withdrawal of {row.record.name} ")
      warnings.add("for {row.person()} cancels nothing\n")
    }

    is_staff = rows.any(other => {
      not other.is_withdrawal and other.is_al == row.is_al and other.record == :engagement
    })

    if not row.is_withdrawal and not is_staff {
      warnings.add("joiners: warning: line {at + 2}: the {row.record.name} {row.record.name} ")
      warnings.add("is for {row.person()}, who has no engagement\n")
    }
  }

  warnings
}

test "every notice with nothing to act on is warned of, and no other" (rows: List<DrawnRow>)
    with scenarios {
  input = header + rows.map(row => row.line()).join("")
  with_tool(() => {
    for command in ["decide -", "compare -", "compare - --each-day --until 2026-01-01"] {
      expect run_command(command, input: input).stderr == warnings_for(rows)
    }
  })
}

test "a withdrawal with a mistyped record id is warned of" with scenarios {
  input = header + """
    2026-01-05,2026-01-05,jo,E1,engagement,2026-02-02,,Jo Smith
    2026-01-12,2026-01-12,jo,e1,withdrawal,,,
    """
  with_tool(() => {
    expect run_command("decide -", input: input) == CommandResult {
      stdout: """
        DAY         PERSON  USERNAME  ACCOUNT
        2026-02-02  jo      jsmith    active (new)

        """,
      stderr: "joiners: warning: line 3: the withdrawal of e1 for jo cancels nothing\n",
    }
  })
}

test "a withdrawal that overtakes an offer of the same day is warned of" with scenarios {
  command = each("compare -", "compare - --until 2025-01-01")
  input = header + """
    2026-01-05,2026-01-05,jo,E1,withdrawal,,,
    2026-01-06,2026-01-05,jo,E1,engagement,2026-02-02,,Jo Smith
    """
  with_tool(() => {
    expect run_command(command, input: input) == CommandResult {
      stdout: "No differences for 1 person.\n",
      stderr: "joiners: warning: line 2: the withdrawal of E1 for jo cancels nothing\n",
    }
  })
}

test "a withdrawal of an older notice isn't warned of, whenever that arrives" with scenarios {
  input = header + """
    2026-01-07,2026-01-07,jo,E1,withdrawal,,,
    2026-01-09,2026-01-05,jo,E1,engagement,2026-02-02,,Jo Smith
    2026-01-12,2026-01-12,al,E1,engagement,2026-02-02,,Al Wu
    2026-01-12,2026-01-12,al,E1,withdrawal,,,
    2026-01-12,2026-01-12,al,E1,engagement,2026-02-09,,Al Wu
    """
  with_tool(() => {
    expect run_command("decide -", input: input) == CommandResult {
      stdout: """
        DAY         PERSON  USERNAME  ACCOUNT
        2026-02-09  al      awu       active (new)

        """,
    }
  })
}

test "a suspension with a mistyped person id is warned of" with scenarios {
  input = header + """
    2026-01-01,2026-01-01,jo,E1,engagement,2026-01-01,,Jo Smith
    2026-02-01,2026-02-01,Jo,S1,suspension,2026-02-01,,
    """
  with_tool(() => {
    expect run_command("decide -", input: input) == CommandResult {
      stdout: """
        DAY         PERSON  USERNAME  ACCOUNT
        2026-01-01  jo      jsmith    active (new)

        """,
      stderr: "joiners: warning: line 3: the suspension S1 is for Jo, who has no engagement\n",
    }
  })
}

test "a hold with a mistyped person id is warned of" with scenarios {
  input = header + """
    2026-01-01,2026-01-01,jo,E1,engagement,2026-01-01,2026-01-31,Jo Smith
    2026-02-01,2026-02-01,Jo,H1,hold,2026-02-01,,
    """
  with_tool(() => {
    expect run_command("plan - --changeover 2026-05-02", input: input) == CommandResult {
      stdout: """
        ACTION  PERSON  BEFORE           AFTER       NOTE
        delete  jo      jsmith retained  no account

        Accounts to change: 1

        """,
      stderr: "joiners: warning: line 3: the hold H1 is for Jo, who has no engagement\n",
    }
  })
}

test "warnings count the file's lines as errors do, and a refused file has none" with scenarios {
  input = header + """
    2026-01-09,2026-01-09,jo,E1,engagement,2026-02-02,,"Jo Smith"


    2026-01-08,2026-01-08,=a'l,E1,withdrawal,,,
    2026-01-07,2026-01-07,jo,S1,withdrawal,,,
    """
  with_tool(() => {
    expect run_command("decide -", input: input).stderr == """
      joiners: warning: line 5: the withdrawal of E1 for =a'l cancels nothing
      joiners: warning: line 6: the withdrawal of S1 for jo cancels nothing

      """
    expect run_command("decide -", input: "{input}\n2026-01-01,2026-01-01,p,H,hold,,,")
      == CommandResult { exit_code: 2, stderr: "joiners: line 7: it needs a first day\n" }
  })
}
