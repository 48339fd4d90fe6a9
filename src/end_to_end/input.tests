// Which files the commands read, and which they refuse.
import server/scenarios { CommandResult, run_command }
import ../main { with_tool }
import ../samples { header }

const header_with_note = header.replace("\n", ",note\n")

test "other quoting and CRLF line endings are read" with scenarios {
  input = header_with_note + """
    2026-01-02,2026-01-02,jo,E1,engagement,2026-01-05,,"Jo ""JJ"" Smith","agency, then staff"
    2026-01-03,2026-01-03,jo,S1,suspension,2026-01-06,,,""
    2026-01-04,2026-01-04,al,E1,engagement,2026-01-05,,"Al Wu",

    """
  with_tool(() => {
    expect run_command("decide -", input: input.replace("\n", "\r\n")) == CommandResult {
      stdout: """
        DAY         PERSON  USERNAME  ACCOUNT
        2026-01-05  jo      jsmith    active (new)
        2026-01-05  al      awu       active (new)
        2026-01-06  jo      jsmith    suspended

        """,
    }
  })
}

test "input that can't be read ends the command with 2" with scenarios {
  with_tool(() => {
    expect run_command("decide x")
      == CommandResult { exit_code: 2, stderr: "joiners: \"x\": no such file or folder\n" }
    expect run_command("decide -", input: "{header}2026-01-01,2026-01-01,p,H,hold,,,")
      == CommandResult { exit_code: 2, stderr: "joiners: line 2: it needs a first day\n" }
    expect run_command("decide contractor.csv --waiting-days -1").exit_code == 2
  })
}

test "a record can't change its kind, even after it's withdrawn" with scenarios {
  input = header + """
    2026-01-01,2026-01-01,jo,E1,engagement,2026-01-01,,Jo Smith
    2026-01-05,2026-01-05,jo,E1,withdrawal,,,
    2026-02-01,2026-02-01,jo,E1,suspension,2026-02-01,,
    """
  with_tool(() => {
    expect run_command("decide -", input: input) == CommandResult {
      exit_code: 2,
      stderr: "joiners: line 4: another notice gives this record a different kind\n",
    }
  })
}

test "stray quotes that would swallow a notice are refused" with scenarios {
  command = each("decide -", "compare -", "plan - --changeover 2026-02-01")
  input = each(
    header + """
      2026-01-02,2026-01-02,jo,E1,engagement,2026-01-05,,"Jo Smith
      2026-01-03,2026-01-03,jo,S1,suspension,2026-01-05,,
      2026-01-04,2026-01-04,al,E1,engagement,2026-01-05,,Al Wu"

      """,
    header_with_note + """
      2026-01-02,2026-01-02,jo,E1,engagement,2026-01-05,,Jo Smith,"agency
      2026-01-03,2026-01-03,jo,S1,suspension,2026-01-05,,,urgent"

      """,
  )
  with_tool(() => {
    expect run_command(command, input: input) == CommandResult {
      exit_code: 2,
      stderr: "joiners: line 2: a cell has a line break: check its quotes\n",
    }
  })
}

test "plan gives the same warnings and errors as decide" with scenarios {
  (file, row) = each(
    ("-", "2026-01-01,2026-01-01,p,E,withdrawal,,,"),
    ("-", "2026-01-01,2026-01-01,p,H,hold,,,"),
    ("missing.csv", ""),
  )
  with_tool(() => {
    planned = run_command("plan {file} --changeover 2025-01-01", input: header + row)
    decided = run_command("decide {file}", input: header + row)
    expect planned.stderr != ""
    expect (planned.exit_code, planned.stderr) == (decided.exit_code, decided.stderr)
  })
}
