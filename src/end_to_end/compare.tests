// Which days `compare` lists, as a table and with --each-day.
import server/scenarios { CommandResult, run_command }
import ../main { contractor, expect_output, with_tool }
import ../samples { header }

test "compare lists each run of days, and exits with 1" with scenarios {
  with_tool(() => {
    expect run_command("compare contractor.csv") == CommandResult {
      exit_code: 1,
      stdout: """
        PERSON  FROM        TO          OLD              NEW              DIFFERENCE       WHY
        jo      2026-04-01  2026-06-29  jsmith retained  jsmith active    locked out       old: C1 ended
        jo      2026-06-30  2026-08-31  no account       jsmith active    locked out       old: retention ran out
        jo      2026-09-01  2026-11-29  no account       jsmith retained  account missing  old: retention ran out

        Treated differently: 1 of 1 person
        1  locked out
        1  account missing

        """,
    }
  })
}

test "the totals count a person under each kind of difference" with scenarios {
  expect_output(
    "compare",
    """
      2026-01-01,2026-01-01,al,C1,engagement,2026-01-01,2026-01-10,Al Wu
      2026-01-01,2026-01-01,al,E1,engagement,2026-01-01,2026-01-12,Al Wu
      2026-01-08,2026-01-08,al,S1,suspension,2026-01-08,,
      2026-01-03,2026-01-03,jo,E1,withdrawal,,,
      2026-01-04,2026-01-02,jo,E1,engagement,2026-01-05,2026-01-09,Jo Smith
      """,
    """
      PERSON  FROM        TO          OLD              NEW            DIFFERENCE              WHY
      al      2026-01-11  2026-01-12  awu retained     awu suspended  off for another reason  old: C1 ended
      al      2026-01-21  2026-01-22  no account       awu retained   account missing         old: retention ran out
      jo      2026-01-05  2026-01-09  jsmith active    no account     left open               old: E1 began
      jo      2026-01-10  2026-01-19  jsmith retained  no account     account left over       old: E1 ended

      Treated differently: 2 of 2 people
      1  left open
      1  account missing
      1  account left over
      1  off for another reason
      """,
    exit_code: 1,
  )
}

test "a run of days isn't split by a contract that changes nothing" with scenarios {
  input = header + """
    2025-01-01,2025-01-01,jo,C1,engagement,2025-01-01,2025-01-31,Jo Smith
    2025-06-01,2025-06-01,jo,C2,engagement,2025-06-01,2025-06-30,Jo Smith
    2025-06-02,2025-06-02,jo,C3,engagement,2025-07-01,,Jo Smith
    """
  with_tool(() => {
    expect run_command("compare -", input: input) == CommandResult {
      exit_code: 1,
      stdout: """
        PERSON  FROM        TO      OLD             NEW            DIFFERENCE      WHY
        jo      2025-06-01  onward  jsmith2 active  jsmith active  other username

        Treated differently: 1 of 1 person
        1  other username

        """,
    }
  })
}

test "lines that differ only in their reason stay apart" with scenarios {
  input = header + """
    2026-01-01,2026-01-01,jo,C1,engagement,2026-01-01,2026-01-31,Jo Smith
    2026-01-10,2026-01-10,jo,S1,suspension,2026-01-10,,
    2026-01-20,2026-01-20,jo,C2,engagement,2026-02-01,2026-02-28,Jo Smith
    2026-02-20,2026-02-20,jo,C3,engagement,2026-03-01,,Jo Smith
    """
  with_tool(() => {
    expect run_command("compare -", input: input) == CommandResult {
      exit_code: 1,
      stdout: """
        PERSON  FROM        TO          OLD            NEW               DIFFERENCE         WHY
        jo      2026-02-01  2026-02-28  jsmith active  jsmith suspended  suspension missed  old: C2 began
        jo      2026-03-01  onward      jsmith active  jsmith suspended  suspension missed  old: C3 began

        Treated differently: 1 of 1 person
        1  suspension missed

        """,
    }
  })
}

test "counts are printed in plain digits" with scenarios {
  rows = List.filled_by(1000, at => "2026-01-01,2026-01-01,{at},E,engagement,2026-01-01,,Wu\n")
  with_tool(() => {
    expect run_command("compare -", input: header + rows.join(""))
      == CommandResult { stdout: "No differences for 1000 people.\n" }
    expect run_command("compare -", input: "{contractor}\n{rows.join("")}").stdout
      .contains("Treated differently: 1 of 1001 people\n")
  })
}

test "compare can stop at a day, and list the days one by one" with scenarios {
  with_tool(() => {
    expect run_command("compare contractor.csv --until 2026-03-31")
      == CommandResult { stdout: "No differences for 1 person.\n" }
    expect run_command("compare contractor.csv --until 2026-04-01") == CommandResult {
      exit_code: 1,
      stdout: """
        PERSON  FROM        TO          OLD              NEW            DIFFERENCE  WHY
        jo      2026-04-01  2026-04-01  jsmith retained  jsmith active  locked out  old: C1 ended

        Treated differently: 1 of 1 person
        1  locked out

        """,
    }

    expect run_command("compare contractor.csv --until 2026-04-02 --each-day") == CommandResult {
      exit_code: 1,
      stdout: """
        day,person,old,new,difference,why
        2026-04-01,jo,jsmith retained,jsmith active,locked out,old: C1 ended
        2026-04-02,jo,jsmith retained,jsmith active,locked out,old: C1 ended

        """,
    }

    expect run_command("compare contractor.csv --each-day").stdout.lines().size == 1 + 243
  })
}

test "the days between two runs are left out of the list of days" with scenarios {
  expect_output(
    "compare --each-day --until 2026-01-22",
    """
      2026-01-01,2026-01-01,jo,C1,engagement,2026-01-01,2026-01-10,Jo Smith
      2026-01-05,2026-01-05,jo,E1,engagement,2026-01-05,2026-01-13,Jo Smith
      """,
    """
      day,person,old,new,difference,why
      2026-01-11,jo,jsmith retained,jsmith active,locked out,old: C1 ended
      2026-01-12,jo,jsmith retained,jsmith active,locked out,old: C1 ended
      2026-01-13,jo,jsmith retained,jsmith active,locked out,old: C1 ended
      2026-01-21,jo,no account,jsmith retained,account missing,old: retention ran out
      2026-01-22,jo,no account,jsmith retained,account missing,old: retention ran out
      """,
    exit_code: 1,
  )
}

test "a difference with no end is listed to the last change, or to the day given" with scenarios {
  input = header + """
    2020-01-01,2020-01-01,jo,E1,engagement,2020-01-01,2020-01-31,Jo Smith
    2021-01-01,2021-01-01,jo,H1,hold,2021-01-01,,
    2022-01-01,2022-01-01,jan,E1,engagement,2022-01-01,,Jan Smith
    """
  with_tool(() => {
    expect run_command("compare -", input: input).stdout.lines()[1]
      == "jan     2022-01-01  onward  jsmith active  jsmith2 active  reserved name reused  "
        + "jsmith was on hold for jo"
    expect run_command("compare - --each-day", input: input).stdout.lines().size == 1 + 1
    expect run_command("compare - --each-day --until 2022-01-31", input: input).stdout.lines().size
      == 1 + 31
    expect run_command("compare -", input: header)
      == CommandResult { stdout: "No differences for 0 people.\n" }
  })
}

test "the last change may be either system's" with scenarios {
  // The old module leaves Jo's account open from January 3, and deletes Al's on January 10. The
  // new rules last change Al's when it's opened, or else when it's deleted after the longer job.
  (job_ends, last_day) = each(("", "2026-01-10"), ("2026-01-20", "2026-01-23"))
  input = header + """
    2026-01-01,2026-01-01,jo,E,withdrawal,,,
    2026-01-02,2025-12-31,jo,E,engagement,2026-01-03,,Jo Smith
    2026-01-01,2026-01-01,al,E,engagement,2026-01-01,{job_ends},Al Berg
    2026-01-01,2026-01-01,al,C,engagement,2026-01-01,2026-01-07,Al Berg
    """
  with_tool(() => {
    rows = run_command("compare - --each-day --retention-days 2", input: input).stdout.lines()
    expect rows.last() == "{last_day},jo,jsmith active,no account,left open,old: E began"
  })
}

test "the last change may be to an account that both systems agree on" with scenarios {
  input = header + """
    2026-01-02,2026-01-02,jo,E1,engagement,2026-01-05,,Jo Smith
    2026-01-03,2026-01-01,jo,E1,withdrawal,,,
    2026-01-02,2026-01-02,al,E1,engagement,2026-01-07,,Al Wu
    """
  command = "compare - --each-day --retention-days 10 --waiting-days 5"
  with_tool(() => {
    expect run_command(command, input: input) == CommandResult {
      exit_code: 1,
      stdout: """
        day,person,old,new,difference,why
        2026-01-05,jo,no account,jsmith active,locked out,old: never opened
        2026-01-06,jo,no account,jsmith active,locked out,old: never opened
        2026-01-07,jo,no account,jsmith active,locked out,old: never opened

        """,
      stderr: "joiners: warning: line 3: the withdrawal of E1 for jo cancels nothing\n",
    }
  })
}

test "an account that the old module never opened is explained" with scenarios {
  input = header + """
    2026-01-02,2026-01-02,jo,E1,engagement,2026-01-05,,Jo Smith
    2026-01-03,2026-01-01,jo,E1,withdrawal,,,
    """
  with_tool(() => {
    expect run_command("compare - --each-day", input: input).stdout.lines()[1..]
      == ["2026-01-05,jo,no account,jsmith active,locked out,old: never opened"]
  })
}

test "an id can't become a formula in a spreadsheet" with scenarios {
  with_tool(() => {
    rows = run_command("compare - --each-day", input: contractor.replace(",jo,", ",=jo,")).stdout
    expect rows.lines()[1]
      == `2026-04-01,"'=jo","jsmith retained","jsmith active","locked out","old: C1 ended"`
  })
}
