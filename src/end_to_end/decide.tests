// What `decide` prints.
import server/scenarios { CommandResult, run_command }
import ../main { contractor, expect_output, with_tool }
import ../samples { header }

test "decide lists what happens to each account" with scenarios {
  with_tool(() => {
    expect run_command("decide contractor.csv") == CommandResult {
      stdout: """
        DAY         PERSON  USERNAME  ACCOUNT
        2026-01-05  jo      jsmith    active (new)
        2026-09-01  jo      jsmith    retained
        2026-11-30  jo      jsmith    deleted

        """,
    }

    expect run_command("decide - --retention-days 1", input: contractor).stdout
      .ends_with("2026-09-02  jo      jsmith    deleted\n")
  })
}

test "decide names the account that's deleted, and marks only an opening as new" with scenarios {
  input = header + """
    2026-01-01,2026-01-01,jo,S1,suspension,2026-01-01,2026-01-05,
    2026-01-01,2026-01-01,jo,E1,engagement,2026-01-05,2026-01-06,Jo Smith
    2026-02-01,2026-02-01,jo,E2,engagement,2026-02-01,2026-02-01,Jo Jones
    """
  with_tool(() => {
    expect run_command("decide - --retention-days 0", input: input).stdout == """
      DAY         PERSON  USERNAME  ACCOUNT
      2026-01-05  jo      jsmith    suspended (new)
      2026-01-06  jo      jsmith    active
      2026-01-07  jo      jsmith    deleted
      2026-02-01  jo      jsmith    active (new)
      2026-02-02  jo      jsmith    deleted

      """
  })
}

test "a late notice or a coming hold puts off a deletion" with scenarios {
  expect_output(
    "decide",
    """
      2026-01-01,2026-01-01,al,E1,engagement,2026-01-01,,Al Wu
      2026-02-01,2026-01-10,al,E1,engagement,2026-01-01,2026-01-10,Al Wu
      2026-01-01,2026-01-01,cy,E1,engagement,2026-01-01,2026-01-10,Cy Berg
      2026-01-18,2026-01-09,cy,E1,engagement,2026-01-01,2026-01-15,Cy Berg
      2026-01-01,2026-01-01,jo,E1,engagement,2026-01-01,2026-01-10,Jo Smith
      2026-01-20,2026-01-20,jo,H1,hold,2026-02-01,2026-02-14,
      """,
    """
      DAY         PERSON  USERNAME  ACCOUNT
      2026-01-01  al      awu       active (new)
      2026-01-01  cy      cberg     active (new)
      2026-01-01  jo      jsmith    active (new)
      2026-01-11  cy      cberg     retained
      2026-01-11  jo      jsmith    retained
      2026-01-26  cy      cberg     deleted
      2026-02-01  al      awu       retained
      2026-02-11  al      awu       deleted
      2026-02-15  jo      jsmith    deleted
      """,
  )
}

test "in both systems, a name waits for 180 days unless an option says otherwise" with scenarios {
  // Jo's account is deleted on 2020-05-01.
  (option, start, username) = each(
    ("", "2020-10-28", "jsmith2"),
    ("", "2020-10-29", "jsmith"),
    (" --waiting-days 3", "2020-05-04", "jsmith2"),
    (" --waiting-days 3", "2020-05-05", "jsmith"),
  )
  input = header + """
    2020-01-01,2020-01-01,jo,E1,engagement,2020-01-01,2020-01-31,Jo Smith
    2020-01-01,2020-01-01,jan,E1,engagement,{start},,Jan Smith
    """
  with_tool(() => {
    expect run_command("decide -{option}", input: input).stdout.lines().last()
      == "{start}  jan     {username.pad_end(8)}  active (new)"
    expect run_command("compare -{option}", input: input)
      == CommandResult { stdout: "No differences for 2 people.\n" }
  })
}

test "newcomers get the first free proposals, whoever had them before" with scenarios {
  expect_output(
    "decide",
    """
      2026-01-01,2026-01-01,ann,E1,engagement,2026-01-01,2026-01-10,Jo Smith
      2026-01-02,2026-01-02,bob,E1,engagement,2026-01-02,2026-01-31,Jan Smith
      2026-02-20,2026-02-20,cy,E1,engagement,2026-03-02,,Jay Smith
      2026-02-20,2026-02-20,di,E1,engagement,2026-03-03,,Jen Smith
      """,
    """
      DAY         PERSON  USERNAME  ACCOUNT
      2026-01-01  ann     jsmith    active (new)
      2026-01-02  bob     jsmith2   active (new)
      2026-01-11  ann     jsmith    retained
      2026-01-21  ann     jsmith    deleted
      2026-02-01  bob     jsmith2   retained
      2026-02-11  bob     jsmith2   deleted
      2026-03-02  cy      jsmith    active (new)
      2026-03-03  di      jsmith2   active (new)
      """,
  )
}

test "a skipped proposal is free once its hold is withdrawn" with scenarios {
  expect_output(
    "decide",
    """
      2026-01-01,2026-01-01,a,E1,engagement,2026-01-01,2026-01-10,李明
      2026-02-01,2026-02-01,a,H1,hold,2026-02-01,,
      2026-02-02,2026-02-02,b,E1,engagement,2026-02-02,,王芳
      2026-02-09,2026-02-09,c,E1,engagement,2026-02-09,,张伟
      2026-02-09,2026-02-09,a,H1,withdrawal,,,
      2026-02-10,2026-02-10,d,E1,engagement,2026-02-10,,李明
      """,
    """
      DAY         PERSON  USERNAME  ACCOUNT
      2026-01-01  a       user      active (new)
      2026-01-11  a       user      retained
      2026-01-21  a       user      deleted
      2026-02-02  b       user2     active (new)
      2026-02-09  c       user      active (new)
      2026-02-10  d       user3     active (new)
      """,
  )
}
