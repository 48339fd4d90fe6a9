// These tests run the real main on a simulated machine.
import server/scenarios { CommandResult, run_command }
import ./samples { header }

const contractor = header + """
  2026-01-02,2026-01-02,jo,C1,engagement,2026-01-05,2026-03-31,Jo Smith
  2026-03-02,2026-03-02,jo,E1,engagement,2026-03-16,2026-08-31,Jo Smith
  """

fn with_tool(scene: fn()) {
  scenarios.run(main, autostart: false, files: [("contractor.csv", contractor)], scene)
}

// Runs the command on the rows, with a retention of 10 days and a waiting period of 5.
fn expect_output(command: Str, rows: Str, output: Str, exit_code: u8 = 0) {
  with_tool(() => {
    expect run_command("{command} - --retention-days 10 --waiting-days 5", input: header + rows)
      == CommandResult { exit_code, stdout: "{output}\n" }
  })
}

test "decide lists what happens to each account" with scenarios {
  with_tool(() => {
    expect run_command("decide contractor.csv") == CommandResult {
      stdout: """
        DAY         PERSON  USERNAME  ACCOUNT
        2026-01-05  jo      jsmith    active (new)
        2026-09-01  jo      jsmith    retained
        2026-11-30  jo      jsmith    deleted

        """,
    }

    expect run_command("decide - --retention-days 1", input: contractor).stdout
      .ends_with("2026-09-02  jo      jsmith    deleted\n")
  })
}

test "in both systems, a name waits for 180 days unless an option says otherwise" with scenarios {
  // Jo's account is deleted on 2020-05-01.
  (option, start, username) = each(
    ("", "2020-10-28", "jsmith2"),
    ("", "2020-10-29", "jsmith"),
    (" --waiting-days 3", "2020-05-04", "jsmith2"),
    (" --waiting-days 3", "2020-05-05", "jsmith"),
  )
  input = header + """
    2020-01-01,2020-01-01,jo,E1,engagement,2020-01-01,2020-01-31,Jo Smith
    2020-01-01,2020-01-01,jan,E1,engagement,{start},,Jan Smith
    """
  with_tool(() => {
    expect run_command("decide -{option}", input: input).stdout.lines().last()
      == "{start}  jan     {username.pad_end(8)}  active (new)"
    expect run_command("compare -{option}", input: input)
      == CommandResult { stdout: "No differences for 2 people.\n" }
  })
}

test "decide names the account that's deleted, and marks only an opening as new" with scenarios {
  input = header + """
    2026-01-01,2026-01-01,jo,S1,suspension,2026-01-01,2026-01-05,
    2026-01-01,2026-01-01,jo,E1,engagement,2026-01-05,2026-01-06,Jo Smith
    2026-02-01,2026-02-01,jo,E2,engagement,2026-02-01,2026-02-01,Jo Jones
    """
  with_tool(() => {
    expect run_command("decide - --retention-days 0", input: input).stdout == """
      DAY         PERSON  USERNAME  ACCOUNT
      2026-01-05  jo      jsmith    suspended (new)
      2026-01-06  jo      jsmith    active
      2026-01-07  jo      jsmith    deleted
      2026-02-01  jo      jsmith    active (new)
      2026-02-02  jo      jsmith    deleted

      """
  })
}

test "compare lists each run of days, and exits with 1" with scenarios {
  with_tool(() => {
    expect run_command("compare contractor.csv") == CommandResult {
      exit_code: 1,
      stdout: """
        PERSON  FROM        TO          OLD              NEW              DIFFERENCE       WHY
        jo      2026-04-01  2026-06-29  jsmith retained  jsmith active    locked out       old: C1 ended
        jo      2026-06-30  2026-08-31  no account       jsmith active    locked out       old: retention ran out
        jo      2026-09-01  2026-11-29  no account       jsmith retained  account missing  old: retention ran out

        Treated differently: 1 of 1 person
        1  locked out
        1  account missing

        """,
    }
  })
}

test "a run of days isn't split by a contract that changes nothing" with scenarios {
  input = header + """
    2025-01-01,2025-01-01,jo,C1,engagement,2025-01-01,2025-01-31,Jo Smith
    2025-06-01,2025-06-01,jo,C2,engagement,2025-06-01,2025-06-30,Jo Smith
    2025-06-02,2025-06-02,jo,C3,engagement,2025-07-01,,Jo Smith
    """
  with_tool(() => {
    expect run_command("compare -", input: input) == CommandResult {
      exit_code: 1,
      stdout: """
        PERSON  FROM        TO      OLD             NEW            DIFFERENCE      WHY
        jo      2025-06-01  onward  jsmith2 active  jsmith active  other username

        Treated differently: 1 of 1 person
        1  other username

        """,
    }
  })
}

test "lines that differ only in their reason stay apart" with scenarios {
  input = header + """
    2026-01-01,2026-01-01,jo,C1,engagement,2026-01-01,2026-01-31,Jo Smith
    2026-01-10,2026-01-10,jo,S1,suspension,2026-01-10,,
    2026-01-20,2026-01-20,jo,C2,engagement,2026-02-01,2026-02-28,Jo Smith
    2026-02-20,2026-02-20,jo,C3,engagement,2026-03-01,,Jo Smith
    """
  with_tool(() => {
    expect run_command("compare -", input: input) == CommandResult {
      exit_code: 1,
      stdout: """
        PERSON  FROM        TO          OLD            NEW               DIFFERENCE         WHY
        jo      2026-02-01  2026-02-28  jsmith active  jsmith suspended  suspension missed  old: C2 began
        jo      2026-03-01  onward      jsmith active  jsmith suspended  suspension missed  old: C3 began

        Treated differently: 1 of 1 person
        1  suspension missed

        """,
    }
  })
}

test "counts are printed in plain digits" with scenarios {
  rows = List.filled_by(1000, at => "2026-01-01,2026-01-01,{at},E,engagement,2026-01-01,,Wu\n")
  with_tool(() => {
    expect run_command("compare -", input: header + rows.join(""))
      == CommandResult { stdout: "No differences for 1000 people.\n" }
    expect run_command("compare -", input: "{contractor}\n{rows.join("")}").stdout
      .contains("Treated differently: 1 of 1001 people\n")
  })
}

test "compare can stop at a day, and list the days one by one" with scenarios {
  with_tool(() => {
    expect run_command("compare contractor.csv --until 2026-03-31")
      == CommandResult { stdout: "No differences for 1 person.\n" }
    expect run_command("compare contractor.csv --until 2026-04-01") == CommandResult {
      exit_code: 1,
      stdout: """
        PERSON  FROM        TO          OLD              NEW            DIFFERENCE  WHY
        jo      2026-04-01  2026-04-01  jsmith retained  jsmith active  locked out  old: C1 ended

        Treated differently: 1 of 1 person
        1  locked out

        """,
    }

    expect run_command("compare contractor.csv --until 2026-04-02 --each-day") == CommandResult {
      exit_code: 1,
      stdout: """
        day,person,old,new,difference,why
        2026-04-01,jo,jsmith retained,jsmith active,locked out,old: C1 ended
        2026-04-02,jo,jsmith retained,jsmith active,locked out,old: C1 ended

        """,
    }

    expect run_command("compare contractor.csv --each-day").stdout.lines().size == 1 + 243
  })
}

test "a difference with no end is listed to the last change, or to the day given" with scenarios {
  input = header + """
    2020-01-01,2020-01-01,jo,E1,engagement,2020-01-01,2020-01-31,Jo Smith
    2021-01-01,2021-01-01,jo,H1,hold,2021-01-01,,
    2022-01-01,2022-01-01,jan,E1,engagement,2022-01-01,,Jan Smith
    """
  with_tool(() => {
    expect run_command("compare -", input: input).stdout.lines()[1]
      == "jan     2022-01-01  onward  jsmith active  jsmith2 active  reserved name reused  "
        + "jsmith was on hold for jo"
    expect run_command("compare - --each-day", input: input).stdout.lines().size == 1 + 1
    expect run_command("compare - --each-day --until 2022-01-31", input: input).stdout.lines().size
      == 1 + 31
    expect run_command("compare -", input: header)
      == CommandResult { stdout: "No differences for 0 people.\n" }
  })
}

test "the last change may be either system's" with scenarios {
  // The old module leaves Jo's account open from January 3, and deletes Al's on January 10. The
  // new rules last change Al's when it's opened, or else when it's deleted after the longer job.
  (job_ends, last_day) = each(("", "2026-01-10"), ("2026-01-20", "2026-01-23"))
  input = header + """
    2026-01-01,2026-01-01,jo,E,withdrawal,,,
    2026-01-02,2025-12-31,jo,E,engagement,2026-01-03,,Jo Smith
    2026-01-01,2026-01-01,al,E,engagement,2026-01-01,{job_ends},Al Berg
    2026-01-01,2026-01-01,al,C,engagement,2026-01-01,2026-01-07,Al Berg
    """
  with_tool(() => {
    rows = run_command("compare - --each-day --retention-days 2", input: input).stdout.lines()
    expect rows.last() == "{last_day},jo,jsmith active,no account,left open,old: E began"
  })
}

test "a name that the old module frees too soon is explained" with scenarios {
  // Jo is due back until the offer is withdrawn, so only the old module deletes in May.
  input = header + """
    2020-01-01,2020-01-01,jo,E1,engagement,2020-01-01,2020-01-31,Jo Smith
    2020-03-01,2020-03-01,jo,E2,engagement,2021-01-01,,Jo Smith
    2020-12-01,2020-12-01,jo,E2,withdrawal,,,
    2021-01-01,2021-01-01,jan,E1,engagement,2021-01-01,,Jan Smith
    """
  with_tool(() => {
    expect run_command("compare - --each-day", input: input).stdout.lines()[1]
      == "2021-01-01,jan,jsmith active,jsmith2 active,reserved name reused,"
        + "jsmith was waiting after jo"
    expect run_command("compare - --waiting-days 0", input: input).stdout
      .contains("Treated differently: 1 of 2 people")
  })
}

test "a name that's given away while its owner is still employed is reported" with scenarios {
  expect_output(
    "compare",
    """
      2026-01-01,2026-01-01,ann,C1,engagement,2026-01-01,2026-01-10,Jo Smith
      2026-01-05,2026-01-05,ann,E1,engagement,2026-01-05,,Jo Smith
      2026-02-01,2026-02-01,bob,E1,engagement,2026-02-01,,Jo Smith
      """,
    """
      PERSON  FROM        TO          OLD              NEW             DIFFERENCE            WHY
      ann     2026-01-11  2026-01-20  jsmith retained  jsmith active   locked out            old: C1 ended
      ann     2026-01-21  onward      no account       jsmith active   locked out            old: retention ran out
      bob     2026-02-01  onward      jsmith active    jsmith2 active  reserved name reused  jsmith still belonged to ann

      Treated differently: 2 of 2 people
      1  locked out
      1  reserved name reused
      """,
    exit_code: 1,
  )
}

test "a former owner is only named for the name that the old module gave them" with scenarios {
  expect_output(
    "compare",
    """
      2026-01-01,2026-01-01,ann,C1,engagement,2026-01-01,2026-01-10,Jo Smith
      2026-01-05,2026-01-05,ann,E1,engagement,2026-01-05,,Jo Smith
      2026-02-01,2026-02-01,bob,E1,engagement,2026-02-01,2026-02-05,Jo Smith
      2026-02-20,2026-02-20,bob,H1,hold,2026-02-20,,
      2026-03-02,2026-03-02,cat,E1,engagement,2026-03-02,,Jo Smith
      2026-03-03,2026-03-03,dan,E1,engagement,2026-03-03,,Jo Smith
      """,
    """
      PERSON  FROM        TO          OLD              NEW               DIFFERENCE            WHY
      ann     2026-01-11  2026-01-20  jsmith retained  jsmith active     locked out            old: C1 ended
      ann     2026-01-21  onward      no account       jsmith active     locked out            old: retention ran out
      bob     2026-02-01  2026-02-05  jsmith active    jsmith2 active    reserved name reused  jsmith still belonged to ann
      bob     2026-02-06  2026-02-15  jsmith retained  jsmith2 retained  reserved name reused  jsmith still belonged to ann
      cat     2026-03-02  onward      jsmith active    jsmith3 active    reserved name reused  jsmith was on hold for bob
      dan     2026-03-03  onward      jsmith2 active   jsmith4 active    other username

      Treated differently: 4 of 4 people
      1  locked out
      2  reserved name reused
      1  other username
      """,
    exit_code: 1,
  )
}

test "a name still belongs to its owner until the day of deletion, and then waits" with scenarios {
  expect_output(
    "compare",
    """
      2026-01-01,2026-01-01,ann,C1,engagement,2026-01-01,2026-01-10,Jo Smith
      2026-01-05,2026-01-05,ann,E1,engagement,2026-01-05,2026-01-17,Jo Smith
      2026-01-27,2026-01-27,bob,E1,engagement,2026-01-27,,Jo Smith
      2026-01-01,2026-01-01,cat,C1,engagement,2026-01-01,2026-01-10,Al Wu
      2026-01-05,2026-01-05,cat,E1,engagement,2026-01-05,2026-01-16,Al Wu
      2026-01-27,2026-01-27,dan,E1,engagement,2026-01-27,,Al Wu
      """,
    """
      PERSON  FROM        TO          OLD              NEW              DIFFERENCE            WHY
      ann     2026-01-11  2026-01-17  jsmith retained  jsmith active    locked out            old: C1 ended
      ann     2026-01-21  2026-01-27  no account       jsmith retained  account missing       old: retention ran out
      bob     2026-01-27  onward      jsmith active    jsmith2 active   reserved name reused  jsmith still belonged to ann
      cat     2026-01-11  2026-01-16  awu retained     awu active       locked out            old: C1 ended
      cat     2026-01-21  2026-01-26  no account       awu retained     account missing       old: retention ran out
      dan     2026-01-27  onward      awu active       awu2 active      reserved name reused  awu was waiting after cat

      Treated differently: 4 of 4 people
      2  locked out
      2  account missing
      2  reserved name reused
      """,
    exit_code: 1,
  )
}

test "of two owners the last is named, and a difference of status keeps its label" with scenarios {
  expect_output(
    "compare",
    """
      2026-01-01,2026-01-01,ann,C1,engagement,2026-01-01,2026-01-10,Jo Smith
      2026-01-05,2026-01-05,ann,E1,engagement,2026-01-05,,Jo Smith
      2026-02-01,2026-02-01,bob,C1,engagement,2026-02-01,2026-02-05,Jo Smith
      2026-02-02,2026-02-02,bob,E1,engagement,2026-02-02,,Jo Smith
      2026-03-02,2026-03-02,cat,E1,engagement,2026-03-02,,Jo Smith
      """,
    """
      PERSON  FROM        TO          OLD              NEW             DIFFERENCE            WHY
      ann     2026-01-11  2026-01-20  jsmith retained  jsmith active   locked out            old: C1 ended
      ann     2026-01-21  onward      no account       jsmith active   locked out            old: retention ran out
      bob     2026-02-01  2026-02-05  jsmith active    jsmith2 active  reserved name reused  jsmith still belonged to ann
      bob     2026-02-06  2026-02-15  jsmith retained  jsmith2 active  locked out            old: C1 ended; jsmith still belonged to ann
      bob     2026-02-16  onward      no account       jsmith2 active  locked out            old: retention ran out
      cat     2026-03-02  onward      jsmith active    jsmith3 active  reserved name reused  jsmith still belonged to bob

      Treated differently: 3 of 3 people
      2  locked out
      2  reserved name reused
      """,
    exit_code: 1,
  )
}

test "an account that a former owner gets later doesn't reserve the name" with scenarios {
  expect_output(
    "compare",
    """
      2026-01-01,2026-01-01,ann,E1,engagement,2026-01-01,2026-01-05,Jo Smith
      2026-01-20,2026-01-20,cat,E1,engagement,2026-02-05,,Jo Smith
      2026-01-25,2026-01-25,cat,E1,engagement,2026-02-05,,Jo Smith
      2026-01-26,2026-01-24,cat,E1,withdrawal,,,
      2026-02-01,2026-02-01,ann,E2,engagement,2026-02-01,,Jo Brown
      2026-02-10,2026-02-10,bob,E1,engagement,2026-02-10,,Jo Smith
      """,
    """
      PERSON  FROM        TO      OLD            NEW             DIFFERENCE      WHY
      ann     2026-02-01  onward  jbrown active  jsmith active   other username
      bob     2026-02-10  onward  jsmith active  jsmith3 active  other username
      cat     2026-02-05  onward  no account     jsmith2 active  locked out      old: never opened

      Treated differently: 3 of 3 people
      1  locked out
      2  other username
      """,
    exit_code: 1,
  )
}

test "an account that the old module never opened is explained" with scenarios {
  input = header + """
    2026-01-02,2026-01-02,jo,E1,engagement,2026-01-05,,Jo Smith
    2026-01-03,2026-01-01,jo,E1,withdrawal,,,
    """
  with_tool(() => {
    expect run_command("compare - --each-day", input: input).stdout.lines()[1..]
      == ["2026-01-05,jo,no account,jsmith active,locked out,old: never opened"]
  })
}

test "an id can't become a formula in a spreadsheet" with scenarios {
  with_tool(() => {
    rows = run_command("compare - --each-day", input: contractor.replace(",jo,", ",=jo,")).stdout
    expect rows.lines()[1]
      == `2026-04-01,"'=jo","jsmith retained","jsmith active","locked out","old: C1 ended"`
  })
}

test "with no file, compare invents careers" with scenarios {
  with_tool(() => {
    expect run_command("compare").stdout.contains("Treated differently: 10 of 15 people")
  })
}

test "invent prints careers that compare can read" with scenarios {
  with_tool(() => {
    expect run_command("compare -", input: run_command("invent").stdout) == run_command("compare")
    expect run_command("invent --seed 7").stdout == notice_file.format(careers.invent(14, 7))
    expect run_command("compare -", input: run_command("invent --careers 2 --seed 7").stdout)
      == CommandResult { stdout: "No differences for 2 people.\n" }
  })
}

test "input that can't be read ends the command with 2" with scenarios {
  with_tool(() => {
    expect run_command("decide x")
      == CommandResult { exit_code: 2, stderr: "joiners: \"x\": no such file or folder\n" }
    expect run_command("decide -", input: "{header}2026-01-01,2026-01-01,p,H,hold,,,")
      == CommandResult { exit_code: 2, stderr: "joiners: line 2: it needs a first day\n" }
    expect run_command("decide contractor.csv --waiting-days -1").exit_code == 2
  })
}

const header_with_note = header.replace("\n", ",note\n")

test "stray quotes that would swallow a notice are refused" with scenarios {
  command = each("decide -", "compare -", "plan - --changeover 2026-02-01")
  input = each(
    header + """
      2026-01-02,2026-01-02,jo,E1,engagement,2026-01-05,,"Jo Smith
      2026-01-03,2026-01-03,jo,S1,suspension,2026-01-05,,
      2026-01-04,2026-01-04,al,E1,engagement,2026-01-05,,Al Wu"

      """,
    header_with_note + """
      2026-01-02,2026-01-02,jo,E1,engagement,2026-01-05,,Jo Smith,"agency
      2026-01-03,2026-01-03,jo,S1,suspension,2026-01-05,,,urgent"

      """,
  )
  with_tool(() => {
    expect run_command(command, input: input) == CommandResult {
      exit_code: 2,
      stderr: "joiners: line 2: a cell has a line break: check its quotes\n",
    }
  })
}

test "other quoting and CRLF line endings are read" with scenarios {
  input = header_with_note + """
    2026-01-02,2026-01-02,jo,E1,engagement,2026-01-05,,"Jo ""JJ"" Smith","agency, then staff"
    2026-01-03,2026-01-03,jo,S1,suspension,2026-01-06,,,""
    2026-01-04,2026-01-04,al,E1,engagement,2026-01-05,,"Al Wu",

    """
  with_tool(() => {
    expect run_command("decide -", input: input.replace("\n", "\r\n")) == CommandResult {
      stdout: """
        DAY         PERSON  USERNAME  ACCOUNT
        2026-01-05  jo      jsmith    active (new)
        2026-01-05  al      awu       active (new)
        2026-01-06  jo      jsmith    suspended

        """,
    }
  })
}

test "a withdrawal with a mistyped record id is warned of" with scenarios {
  input = header + """
    2026-01-05,2026-01-05,jo,E1,engagement,2026-02-02,,Jo Smith
    2026-01-12,2026-01-12,jo,e1,withdrawal,,,
    """
  with_tool(() => {
    expect run_command("decide -", input: input) == CommandResult {
      stdout: """
        DAY         PERSON  USERNAME  ACCOUNT
        2026-02-02  jo      jsmith    active (new)

        """,
      stderr: "joiners: warning: line 3: the withdrawal of e1 for jo cancels nothing\n",
    }
  })
}

test "a withdrawal that overtakes an offer of the same day is warned of" with scenarios {
  command = each("compare -", "compare - --until 2025-01-01")
  input = header + """
    2026-01-05,2026-01-05,jo,E1,withdrawal,,,
    2026-01-06,2026-01-05,jo,E1,engagement,2026-02-02,,Jo Smith
    """
  with_tool(() => {
    expect run_command(command, input: input) == CommandResult {
      stdout: "No differences for 1 person.\n",
      stderr: "joiners: warning: line 2: the withdrawal of E1 for jo cancels nothing\n",
    }
  })
}

test "a withdrawal of an older notice isn't warned of, whenever that arrives" with scenarios {
  input = header + """
    2026-01-07,2026-01-07,jo,E1,withdrawal,,,
    2026-01-09,2026-01-05,jo,E1,engagement,2026-02-02,,Jo Smith
    2026-01-12,2026-01-12,al,E1,engagement,2026-02-02,,Al Wu
    2026-01-12,2026-01-12,al,E1,withdrawal,,,
    2026-01-12,2026-01-12,al,E1,engagement,2026-02-09,,Al Wu
    """
  with_tool(() => {
    expect run_command("decide -", input: input) == CommandResult {
      stdout: """
        DAY         PERSON  USERNAME  ACCOUNT
        2026-02-09  al      awu       active (new)

        """,
    }
  })
}

test "warnings count the file's lines as errors do, and a refused file has none" with scenarios {
  input = header + """
    2026-01-09,2026-01-09,jo,E1,engagement,2026-02-02,,"Jo Smith"


    2026-01-08,2026-01-08,=a'l,E1,withdrawal,,,
    2026-01-07,2026-01-07,jo,S1,withdrawal,,,
    """
  with_tool(() => {
    expect run_command("decide -", input: input).stderr == """
      joiners: warning: line 5: the withdrawal of E1 for =a'l cancels nothing
      joiners: warning: line 6: the withdrawal of S1 for jo cancels nothing

      """
    expect run_command("decide -", input: "{input}\n2026-01-01,2026-01-01,p,H,hold,,,")
      == CommandResult { exit_code: 2, stderr: "joiners: line 7: it needs a first day\n" }
  })
}

test "a suspension with a mistyped person id is warned of" with scenarios {
  input = header + """
    2026-01-01,2026-01-01,jo,E1,engagement,2026-01-01,,Jo Smith
    2026-02-01,2026-02-01,Jo,S1,suspension,2026-02-01,,
    """
  with_tool(() => {
    expect run_command("decide -", input: input) == CommandResult {
      stdout: """
        DAY         PERSON  USERNAME  ACCOUNT
        2026-01-01  jo      jsmith    active (new)

        """,
      stderr: "joiners: warning: line 3: the suspension S1 is for Jo, who has no engagement\n",
    }
  })
}

test "a hold with a mistyped person id is warned of" with scenarios {
  input = header + """
    2026-01-01,2026-01-01,jo,E1,engagement,2026-01-01,2026-01-31,Jo Smith
    2026-02-01,2026-02-01,Jo,H1,hold,2026-02-01,,
    """
  with_tool(() => {
    expect run_command("plan - --changeover 2026-05-02", input: input) == CommandResult {
      stdout: """
        ACTION  PERSON  BEFORE           AFTER       NOTE
        delete  jo      jsmith retained  no account

        Accounts to change: 1

        """,
      stderr: "joiners: warning: line 3: the hold H1 is for Jo, who has no engagement\n",
    }
  })
}

// With so few ids and days, rows often share a record, and tie on either date.
data DrawnRow { is_al: Bool, record: DrawnRecord, is_withdrawal: Bool, written: Two, delay: Two }
type DrawnRecord = engagement | suspension | hold
type Two = Int where 0 <= it <= 2

fn DrawnRow.person(self) -> Str {
  if @is_al { "al" } else { "jo" }
}

fn DrawnRow.line(self) -> Text {
  rest = if @is_withdrawal { "withdrawal,,," } else { "{@record.name},2026-02-01,,Jo Smith" }
  "2026-01-1{@written + @delay},2026-01-1{@written},{@person()},{@record.name},{rest}\n"
}

// A slow model. It puts the rows in order of arrival, and then of writing, and looks back from each
// withdrawal. For the other rows, it looks through the whole file.
fn warnings_for(rows: [DrawnRow]) -> Text {
  oldest_first = List
    .filled_by(rows.size, at => at)
    .sorted_by(at => rows[at].written + rows[at].delay)
    .sorted_by(at => rows[at].written)
  var warnings = ""
  for at, row in rows {
    older = oldest_first[..oldest_first.find(at) else panic("every row is there")]
    has_record = older.map(other => rows[other]).any(other => {
      not other.is_withdrawal and other.is_al == row.is_al and other.record == row.record
    })

    if row.is_withdrawal and not has_record {
      warnings.add("joiners: warning: line {at + 2}: the withdrawal of {row.record.name} ")
      warnings.add("for {row.person()} cancels nothing\n")
    }

    is_staff = rows.any(other => {
      not other.is_withdrawal and other.is_al == row.is_al and other.record == :engagement
    })

    if not row.is_withdrawal and not is_staff {
      warnings.add("joiners: warning: line {at + 2}: the {row.record.name} {row.record.name} ")
      warnings.add("is for {row.person()}, who has no engagement\n")
    }
  }

  warnings
}

test "every notice with nothing to act on is warned of, and no other" (rows: List<DrawnRow>)
    with scenarios {
  input = header + rows.map(row => row.line()).join("")
  with_tool(() => {
    for command in ["decide -", "compare -", "compare - --each-day --until 2026-01-01"] {
      expect run_command(command, input: input).stderr == warnings_for(rows)
    }
  })
}

// By March, the old module has the first five of these people wrong.
const eight_people = """
  2026-01-01,2026-01-01,ann,C1,engagement,2026-01-01,2026-01-10,Jo Smith
  2026-01-05,2026-01-05,ann,E1,engagement,2026-01-05,,Jo Smith
  2026-02-01,2026-02-01,bob,E1,engagement,2026-02-01,,Jo Smith
  2026-01-01,2026-01-01,cy,C1,engagement,2026-01-01,2026-02-24,Cy Wu
  2026-02-10,2026-02-10,cy,E1,engagement,2026-02-10,,Cy Wu
  2026-01-01,2026-01-01,di,E1,engagement,2026-01-01,2026-01-20,Di Khan
  2026-01-15,2026-01-15,di,S1,suspension,2026-01-15,2026-01-25,
  2026-01-01,2026-01-01,ed,E1,engagement,2026-01-01,,Ed Berg
  2026-02-01,2026-02-01,ed,S1,suspension,2026-02-01,2026-02-10,
  2026-02-05,2026-02-05,ed,S2,suspension,2026-02-05,2026-03-04,
  2026-01-01,2026-01-01,flo,E1,engagement,2026-01-01,2026-02-18,Flo Patel
  2026-01-01,2026-01-01,gus,E1,engagement,2026-01-01,2026-02-23,Gus Quinn
  2026-02-20,2026-02-20,abe,E1,engagement,2026-03-01,,Abe Varga
  """

test "decide lists only the changes from the changeover on" with scenarios {
  expect_output("decide --changeover 2026-03-01", eight_people, """
    DAY         PERSON  USERNAME  ACCOUNT
    2026-03-01  ann     jsmith2   active (new)
    2026-03-01  cy      cwu       active
    2026-03-01  di      dkhan     retained
    2026-03-01  ed      eberg     suspended
    2026-03-01  flo     fpatel    deleted
    2026-03-01  abe     avarga    active (new)
    2026-03-05  ed      eberg     active
    2026-03-06  gus     gquinn    deleted
    2026-03-11  di      dkhan     deleted
    """)
}

test "a name that the old module deleted waits, and is held, like any other" with scenarios {
  expect_output(
    "decide --changeover 2026-03-01",
    """
      2026-01-01,2026-01-01,ann,E1,engagement,2026-01-01,2026-01-10,Jo Smith
      2026-01-01,2026-01-01,bob,E1,engagement,2026-01-01,2026-02-15,Jo Smith
      2026-02-10,2026-02-10,ann,H1,hold,2026-02-10,2026-03-09,
      2026-03-03,2026-03-03,cat,E1,engagement,2026-03-03,,Jo Smith
      2026-03-04,2026-03-04,dan,E1,engagement,2026-03-04,,Jo Smith
      2026-03-10,2026-03-10,eve,E1,engagement,2026-03-10,,Jo Smith
      """,
    """
      DAY         PERSON  USERNAME  ACCOUNT
      2026-03-03  cat     jsmith3   active (new)
      2026-03-04  dan     jsmith2   active (new)
      2026-03-10  eve     jsmith    active (new)
      """,
  )
}

const two_due_back = """
  2026-01-01,2026-01-01,ann,E1,engagement,2026-01-01,2026-01-10,Jo Smith
  2026-01-05,2026-01-05,ann,E2,engagement,2026-03-20,,Jo Smith
  2026-02-01,2026-02-01,bob,E1,engagement,2026-02-01,2026-02-24,Jo Smith
  2026-02-20,2026-02-20,bob,E2,engagement,2026-04-01,,Jo Smith
  """

test "a changeover opens nothing for somebody who is only due back" with scenarios {
  expect_output("decide --changeover 2026-03-01", two_due_back, """
    DAY         PERSON  USERNAME  ACCOUNT
    2026-03-20  ann     jsmith2   active (new)
    2026-04-01  bob     jsmith    active
    """)
}

test "compare sets the old module against a changeover, and lists no earlier day" with scenarios {
  expect_output(
    "compare --changeover 2026-03-01",
    eight_people,
    """
      PERSON  FROM        TO          OLD           NEW              DIFFERENCE         WHY
      ann     2026-03-01  onward      no account    jsmith2 active   locked out         old: retention ran out
      cy      2026-03-01  2026-03-06  cwu retained  cwu active       locked out         old: C1 ended
      cy      2026-03-07  onward      no account    cwu active       locked out         old: retention ran out
      di      2026-03-01  2026-03-10  dkhan active  dkhan retained   left open          old: S1 ended
      di      2026-03-11  onward      dkhan active  no account       left open          old: S1 ended
      ed      2026-03-01  2026-03-04  eberg active  eberg suspended  suspension missed  old: S1 ended

      Treated differently: 4 of 8 people
      2  locked out
      1  suspension missed
      1  left open
      """,
    exit_code: 1,
  )
}

test "compare's other options work with a changeover" with scenarios {
  command = "compare contractor.csv --changeover 2026-05-01"
  with_tool(() => {
    expect run_command("{command} --until 2026-04-30")
      == CommandResult { stdout: "No differences for 1 person.\n" }
    expect run_command("{command} --until 2026-05-01 --each-day").stdout.lines()[1..]
      == ["2026-05-01,jo,jsmith retained,jsmith active,locked out,old: C1 ended"]
  })
}

test "a changeover before the first notice changes no answer" with scenarios {
  command = each("decide contractor.csv", "compare contractor.csv --each-day", "compare")
  date = each("0000-01-01", "0000-01-02", "2000-01-01")
  with_tool(() => {
    expect run_command("{command} --changeover {date}") == run_command(command)
  })
}

test "plan lists what to change, by action and then by person" with scenarios {
  expect_output("plan --changeover 2026-03-01", eight_people, """
    ACTION    PERSON  BEFORE           AFTER            NOTE
    close     di      dkhan active     dkhan retained
    suspend   ed      eberg active     eberg suspended
    activate  cy      cwu retained     cwu active
    open      abe     no account       avarga active
    open      ann     no account       jsmith2 active   formerly jsmith
    delete    flo     fpatel retained  no account

    Accounts to change: 6
    """)
}

test "a name goes back to whoever had it last, before anybody takes a proposal" with scenarios {
  expect_output(
    "plan --changeover 2026-04-01",
    """
      2026-01-01,2026-01-01,cat,E1,engagement,2026-04-01,,Jo Smith
      2026-01-01,2026-01-01,ann,C1,engagement,2026-01-01,2026-01-10,Jo Smith
      2026-01-05,2026-01-05,ann,E1,engagement,2026-01-05,,Jo Smith
      2026-02-01,2026-02-01,bob,C1,engagement,2026-02-01,2026-02-10,Jo Smith
      2026-02-05,2026-02-05,bob,E1,engagement,2026-02-05,,Jo Smith
      2026-03-25,2026-03-25,bob,S1,suspension,2026-03-25,,
      """,
    """
      ACTION  PERSON  BEFORE      AFTER             NOTE
      open    ann     no account  jsmith3 active    formerly jsmith
      open    bob     no account  jsmith suspended
      open    cat     no account  jsmith2 active

      Accounts to change: 3
      """,
  )
}

test "a last username comes back only if it's free for that person" with scenarios {
  expect_output(
    "plan --changeover 2026-03-01",
    """
      2026-01-01,2026-01-01,al,E1,engagement,2026-01-01,2026-01-05,Al Wu
      2026-01-02,2026-01-02,amy,C1,engagement,2026-01-02,2026-02-15,Amy Wu
      2026-01-05,2026-01-05,amy,E1,engagement,2026-01-05,,Amy Wu
      2026-01-01,2026-01-01,ann,C1,engagement,2026-01-01,2026-01-10,Jo Smith
      2026-01-05,2026-01-05,ann,E1,engagement,2026-01-05,,Jo Smith
      2026-02-01,2026-02-01,bob,E1,engagement,2026-02-01,2026-02-05,Jo Smith
      2026-02-25,2026-02-25,bob,H1,hold,2026-02-25,,
      """,
    """
      ACTION  PERSON  BEFORE      AFTER           NOTE
      open    amy     no account  awu2 active
      open    ann     no account  jsmith2 active  formerly jsmith

      Accounts to change: 2
      """,
  )
}

test "a plan with no rows says so" with scenarios {
  (date, rows) =
    each(("2026-03-01", two_due_back), ("2026-03-01", ""), ("0000-01-01", eight_people))
  expect_output("plan --changeover {date}", rows, "Nothing to change.")
}

test "a changeover may be on the last day of the calendar" with scenarios {
  expect_output("plan --changeover 9999-12-31", eight_people, """
    ACTION  PERSON  BEFORE        AFTER           NOTE
    close   di      dkhan active  dkhan retained
    open    ann     no account    jsmith2 active  formerly jsmith
    open    cy      no account    cwu active

    Accounts to change: 3
    """)
}

test "plan needs a changeover, and a changeover needs a date" with scenarios {
  command = each(
    "plan contractor.csv",
    "plan contractor.csv --changeover",
    "plan contractor.csv --changeover 2026-02-30",
    "decide contractor.csv --changeover soon",
    "compare contractor.csv --changeover 10000-01-01",
  )
  with_tool(() => {
    refused = run_command(command)
    expect refused.exit_code == 2 and refused.stdout == ""
    expect refused.stderr.contains("--changeover")
  })
}

test "plan gives the same warnings and errors as decide" with scenarios {
  (file, row) = each(
    ("-", "2026-01-01,2026-01-01,p,E,withdrawal,,,"),
    ("-", "2026-01-01,2026-01-01,p,H,hold,,,"),
    ("missing.csv", ""),
  )
  with_tool(() => {
    planned = run_command("plan {file} --changeover 2025-01-01", input: header + row)
    decided = run_command("decide {file}", input: header + row)
    expect planned.stderr != ""
    expect (planned.exit_code, planned.stderr) == (decided.exit_code, decided.stderr)
  })
}

const second_smith_returns = """
  2026-01-01,2026-01-01,ann,E1,engagement,2026-01-01,2026-01-10,Jo Smith
  2026-01-02,2026-01-02,bob,E1,engagement,2026-01-02,2026-01-31,Jan Smith
  2026-02-12,2026-02-12,bob,E2,engagement,2026-02-13,,Jan Smith
  """

test "a returner gets their own username, and not a former colleague's" with scenarios {
  expect_output("decide", second_smith_returns, """
    DAY         PERSON  USERNAME  ACCOUNT
    2026-01-01  ann     jsmith    active (new)
    2026-01-02  bob     jsmith2   active (new)
    2026-01-11  ann     jsmith    retained
    2026-01-21  ann     jsmith    deleted
    2026-02-01  bob     jsmith2   retained
    2026-02-11  bob     jsmith2   deleted
    2026-02-13  bob     jsmith2   active (new)
    """)
}

test "compare lists a returner's username like any other difference" with scenarios {
  expect_output(
    "compare",
    second_smith_returns,
    """
      PERSON  FROM        TO      OLD            NEW             DIFFERENCE      WHY
      bob     2026-02-13  onward  jsmith active  jsmith2 active  other username

      Treated differently: 1 of 2 people
      1  other username
      """,
    exit_code: 1,
  )
}

test "a username comes back after any time, under any name, and suspended" with scenarios {
  input = header + """
    2026-01-01,2026-01-01,ann,E1,engagement,2026-01-01,2026-01-31,Jo Smith
    2027-06-01,2027-06-01,ann,E2,engagement,2027-06-07,2027-06-30,Jo Patel
    2027-06-01,2027-06-01,ann,S1,suspension,2027-06-07,2027-06-08,
    2028-01-03,2028-01-03,ann,E3,engagement,2028-01-03,,Jo Berg
    """
  with_tool(() => {
    expect run_command("decide -", input: input) == CommandResult {
      stdout: """
        DAY         PERSON  USERNAME  ACCOUNT
        2026-01-01  ann     jsmith    active (new)
        2026-02-01  ann     jsmith    retained
        2026-05-02  ann     jsmith    deleted
        2027-06-07  ann     jsmith    suspended (new)
        2027-06-09  ann     jsmith    active
        2027-07-01  ann     jsmith    retained
        2027-09-29  ann     jsmith    deleted
        2028-01-03  ann     jsmith    active (new)

        """,
    }
  })
}

test "a returner is named before a newcomer, and the lines keep their order" with scenarios {
  expect_output(
    "decide",
    """
      2025-12-20,2025-12-20,cy,E1,engagement,2026-03-02,,Jay Smith
      2026-01-01,2026-01-01,ann,E1,engagement,2026-01-01,2026-01-10,Jo Smith
      2026-03-02,2026-03-02,ann,E2,engagement,2026-03-02,,Jo Smith
      """,
    """
      DAY         PERSON  USERNAME  ACCOUNT
      2026-01-01  ann     jsmith    active (new)
      2026-01-11  ann     jsmith    retained
      2026-01-21  ann     jsmith    deleted
      2026-03-02  cy      jsmith2   active (new)
      2026-03-02  ann     jsmith    active (new)
      """,
  )
}

test "newcomers get the first free proposals, whoever had them before" with scenarios {
  expect_output(
    "decide",
    """
      2026-01-01,2026-01-01,ann,E1,engagement,2026-01-01,2026-01-10,Jo Smith
      2026-01-02,2026-01-02,bob,E1,engagement,2026-01-02,2026-01-31,Jan Smith
      2026-02-20,2026-02-20,cy,E1,engagement,2026-03-02,,Jay Smith
      2026-02-20,2026-02-20,di,E1,engagement,2026-03-03,,Jen Smith
      """,
    """
      DAY         PERSON  USERNAME  ACCOUNT
      2026-01-01  ann     jsmith    active (new)
      2026-01-02  bob     jsmith2   active (new)
      2026-01-11  ann     jsmith    retained
      2026-01-21  ann     jsmith    deleted
      2026-02-01  bob     jsmith2   retained
      2026-02-11  bob     jsmith2   deleted
      2026-03-02  cy      jsmith    active (new)
      2026-03-03  di      jsmith2   active (new)
      """,
  )
}

test "a username from the old module comes back after the changeover" with scenarios {
  expect_output(
    "decide --changeover 2026-03-01",
    """
      2026-01-01,2026-01-01,ann,E1,engagement,2026-01-01,2026-01-10,Jo Smith
      2026-01-23,2026-01-23,ann,E2,engagement,2026-01-23,2026-01-31,Jo Smith
      2026-02-25,2026-02-25,ann,E3,engagement,2026-03-09,,Jo Smith
      """,
    """
      DAY         PERSON  USERNAME  ACCOUNT
      2026-03-09  ann     jsmith2   active (new)
      """,
  )
}
