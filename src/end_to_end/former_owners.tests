// Whom `compare` names when the old module gives a username away too soon.
import server/scenarios { CommandResult, run_command }
import ../main { expect_output, with_tool }
import ../samples { header }

test "a name that the old module frees too soon is explained" with scenarios {
  // Jo is due back until the offer is withdrawn, so only the old module deletes in May.
  input = header + """
    2020-01-01,2020-01-01,jo,E1,engagement,2020-01-01,2020-01-31,Jo Smith
    2020-03-01,2020-03-01,jo,E2,engagement,2021-01-01,,Jo Smith
    2020-12-01,2020-12-01,jo,E2,withdrawal,,,
    2021-01-01,2021-01-01,jan,E1,engagement,2021-01-01,,Jan Smith
    """
  with_tool(() => {
    expect run_command("compare - --each-day", input: input).stdout.lines()[1]
      == "2021-01-01,jan,jsmith active,jsmith2 active,reserved name reused,"
        + "jsmith was waiting after jo"
    expect run_command("compare - --waiting-days 0", input: input).stdout
      .contains("Treated differently: 1 of 2 people")
  })
}

test "a name that's given away while its owner is still employed is reported" with scenarios {
  expect_output(
    "compare",
    """
      2026-01-01,2026-01-01,ann,C1,engagement,2026-01-01,2026-01-10,Jo Smith
      2026-01-05,2026-01-05,ann,E1,engagement,2026-01-05,,Jo Smith
      2026-02-01,2026-02-01,bob,E1,engagement,2026-02-01,,Jo Smith
      """,
    """
      PERSON  FROM        TO          OLD              NEW             DIFFERENCE            WHY
      ann     2026-01-11  2026-01-20  jsmith retained  jsmith active   locked out            old: C1 ended
      ann     2026-01-21  onward      no account       jsmith active   locked out            old: retention ran out
      bob     2026-02-01  onward      jsmith active    jsmith2 active  reserved name reused  jsmith still belonged to ann

      Treated differently: 2 of 2 people
      1  locked out
      1  reserved name reused
      """,
    exit_code: 1,
  )
}

test "a former owner is only named for the name that the old module gave them" with scenarios {
  expect_output(
    "compare",
    """
      2026-01-01,2026-01-01,ann,C1,engagement,2026-01-01,2026-01-10,Jo Smith
      2026-01-05,2026-01-05,ann,E1,engagement,2026-01-05,,Jo Smith
      2026-02-01,2026-02-01,bob,E1,engagement,2026-02-01,2026-02-05,Jo Smith
      2026-02-20,2026-02-20,bob,H1,hold,2026-02-20,,
      2026-03-02,2026-03-02,cat,E1,engagement,2026-03-02,,Jo Smith
      2026-03-03,2026-03-03,dan,E1,engagement,2026-03-03,,Jo Smith
      """,
    """
      PERSON  FROM        TO          OLD              NEW               DIFFERENCE            WHY
      ann     2026-01-11  2026-01-20  jsmith retained  jsmith active     locked out            old: C1 ended
      ann     2026-01-21  onward      no account       jsmith active     locked out            old: retention ran out
      bob     2026-02-01  2026-02-05  jsmith active    jsmith2 active    reserved name reused  jsmith still belonged to ann
      bob     2026-02-06  2026-02-15  jsmith retained  jsmith2 retained  reserved name reused  jsmith still belonged to ann
      cat     2026-03-02  onward      jsmith active    jsmith3 active    reserved name reused  jsmith was on hold for bob
      dan     2026-03-03  onward      jsmith2 active   jsmith4 active    other username

      Treated differently: 4 of 4 people
      1  locked out
      2  reserved name reused
      1  other username
      """,
    exit_code: 1,
  )
}

test "a name still belongs to its owner until the day of deletion, and then waits" with scenarios {
  expect_output(
    "compare",
    """
      2026-01-01,2026-01-01,ann,C1,engagement,2026-01-01,2026-01-10,Jo Smith
      2026-01-05,2026-01-05,ann,E1,engagement,2026-01-05,2026-01-17,Jo Smith
      2026-01-27,2026-01-27,bob,E1,engagement,2026-01-27,,Jo Smith
      2026-01-01,2026-01-01,cat,C1,engagement,2026-01-01,2026-01-10,Al Wu
      2026-01-05,2026-01-05,cat,E1,engagement,2026-01-05,2026-01-16,Al Wu
      2026-01-27,2026-01-27,dan,E1,engagement,2026-01-27,,Al Wu
      """,
    """
      PERSON  FROM        TO          OLD              NEW              DIFFERENCE            WHY
      ann     2026-01-11  2026-01-17  jsmith retained  jsmith active    locked out            old: C1 ended
      ann     2026-01-21  2026-01-27  no account       jsmith retained  account missing       old: retention ran out
      bob     2026-01-27  onward      jsmith active    jsmith2 active   reserved name reused  jsmith still belonged to ann
      cat     2026-01-11  2026-01-16  awu retained     awu active       locked out            old: C1 ended
      cat     2026-01-21  2026-01-26  no account       awu retained     account missing       old: retention ran out
      dan     2026-01-27  onward      awu active       awu2 active      reserved name reused  awu was waiting after cat

      Treated differently: 4 of 4 people
      2  locked out
      2  account missing
      2  reserved name reused
      """,
    exit_code: 1,
  )
}

test "of two owners the last is named, and a difference of status keeps its label" with scenarios {
  expect_output(
    "compare",
    """
      2026-01-01,2026-01-01,ann,C1,engagement,2026-01-01,2026-01-10,Jo Smith
      2026-01-05,2026-01-05,ann,E1,engagement,2026-01-05,,Jo Smith
      2026-02-01,2026-02-01,bob,C1,engagement,2026-02-01,2026-02-05,Jo Smith
      2026-02-02,2026-02-02,bob,E1,engagement,2026-02-02,,Jo Smith
      2026-03-02,2026-03-02,cat,E1,engagement,2026-03-02,,Jo Smith
      """,
    """
      PERSON  FROM        TO          OLD              NEW             DIFFERENCE            WHY
      ann     2026-01-11  2026-01-20  jsmith retained  jsmith active   locked out            old: C1 ended
      ann     2026-01-21  onward      no account       jsmith active   locked out            old: retention ran out
      bob     2026-02-01  2026-02-05  jsmith active    jsmith2 active  reserved name reused  jsmith still belonged to ann
      bob     2026-02-06  2026-02-15  jsmith retained  jsmith2 active  locked out            old: C1 ended; jsmith still belonged to ann
      bob     2026-02-16  onward      no account       jsmith2 active  locked out            old: retention ran out
      cat     2026-03-02  onward      jsmith active    jsmith3 active  reserved name reused  jsmith still belonged to bob

      Treated differently: 3 of 3 people
      2  locked out
      2  reserved name reused
      """,
    exit_code: 1,
  )
}

test "an account that a former owner gets later doesn't reserve the name" with scenarios {
  expect_output(
    "compare",
    """
      2026-01-01,2026-01-01,ann,E1,engagement,2026-01-01,2026-01-05,Jo Smith
      2026-01-20,2026-01-20,cat,E1,engagement,2026-02-05,,Jo Smith
      2026-01-25,2026-01-25,cat,E1,engagement,2026-02-05,,Jo Smith
      2026-01-26,2026-01-24,cat,E1,withdrawal,,,
      2026-02-01,2026-02-01,ann,E2,engagement,2026-02-01,,Jo Brown
      2026-02-10,2026-02-10,bob,E1,engagement,2026-02-10,,Jo Smith
      """,
    """
      PERSON  FROM        TO      OLD            NEW             DIFFERENCE      WHY
      ann     2026-02-01  onward  jbrown active  jsmith active   other username
      bob     2026-02-10  onward  jsmith active  jsmith3 active  other username
      cat     2026-02-05  onward  no account     jsmith2 active  locked out      old: never opened

      Treated differently: 3 of 3 people
      1  locked out
      2  other username
      """,
    exit_code: 1,
  )
}
