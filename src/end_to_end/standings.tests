// The report that --results prints.
import server/scenarios { CommandResult, run_command, write_file }
import ./descriptions { all_passed, credit_transfer, one_failed, paired }
import ./machine { with_tool, write_round }

test "by a new sheet, every script is still to pass" with scenarios {
  with_tool(credit_transfer, () => {
    expect run_command("in --out r1") == CommandResult {
      stdout: """
        Credit transfer
        4 tests, covering 5 of 5 transitions

          Banks            Tests  Transitions
          Alder as sender  2      5
          Birch as sender  2      3

        """,
    }

    expect run_command("in --results r1") == CommandResult {
      stdout: """
        Credit transfer
        0 of 2 certified

          Bank             Passed  Failed  To run  Standing
          Alder as sender  0       0       2       unfinished
          Birch as sender  0       0       2       unfinished

        Still to pass
          Test  Bank             Why      Note
          T001  Alder as sender  not run
          T002  Alder as sender  not run
          T003  Birch as sender  not run
          T004  Birch as sender  not run

        """,
    }
  })
}

test "when every script has passed, there's just the table" with scenarios {
  with_tool(credit_transfer, () => {
    write_round(credit_transfer, all_passed)
    expect run_command("in --results r1").stdout == """
      Credit transfer
      2 of 2 certified

        Bank             Passed  Failed  To run  Standing
        Alder as sender  2       0       0       certified
        Birch as sender  2       0       0       certified

      """
  })
}

test "paired banks each have a result, on a sheet as a spreadsheet saves it" with scenarios {
  with_tool(paired, () => {
    write_file("r1/as-issued.txt", paired)
    write_file(
      "r1/results.csv",
      "\u{feff}test;bank;result;note\r\nT006;Alder as sender;;booked\r\n"
        + "T005;Birch as receiver;Fail;\"late; see \"\"log 4\"\",\npage 2\"\r\n;;;\r\n"
        + "T005;Alder as sender; PASS ;\r\n\"T004\";\"Birch as receiver\";\"pass\";\"\"\r\n"
        + "T003;Birch as receiver;pass;\r\n\r\nT002;Alder as sender;pass;\r\n"
        + "T001;Alder as sender;Pass;\r\n",
    )
    expect run_command("in --results r1") == CommandResult {
      stdout: """
        Paired
        0 of 2 certified

          Bank               Passed  Failed  To run  Standing
          Alder as sender    3       0       1       unfinished
          Birch as receiver  2       1       1       failed

        Still to pass
          Test  Bank               Why      Note
          T005  Birch as receiver  failed   late; see "log 4", page 2
          T006  Alder as sender    not run  booked
          T006  Birch as receiver  not run

        """,
    }
  })
}

test "a changed sample undoes a result, and another side's check doesn't" with scenarios {
  edited = credit_transfer
    .replace("<Rejected", "<Rejected code=\"AC04\"")
    .replace("transfer to switch", "transfer to switch\n  check switch: it is logged")
  with_tool(edited, () => {
    write_round(credit_transfer, one_failed)
    expect run_command("in --results r1") == CommandResult {
      stdout: """
        Credit transfer
        0 of 2 certified

          Bank             Passed  Failed  To run  Standing
          Alder as sender  1       0       1       unfinished
          Birch as sender  1       0       1       unfinished

        Still to pass
          Test  Bank             Why      Note
          T002  Alder as sender  not run
          T004  Birch as sender  not run

        No longer counted
          Was   Bank             Result
          T002  Alder as sender  pass
          T004  Birch as sender  fail

        """,
    }
  })
}

test "a failure counts for each script that's the same" with scenarios {
  twins = """
    title Twins
    sides sender, switch
    features instant
    bank Alder plays sender
      supports instant
    bank Birch plays sender
    start new
    finish done
    message transfer
    new -> done: sender sends transfer to switch
      needs instant
    new -> done: sender sends transfer to switch
      needs instant
    """
  with_tool(twins, () => {
    write_round(twins, "T001,Alder as sender,pass,fine\nT002,Alder as sender,fail,debited twice\n")
    expect run_command("in --results r1") == CommandResult {
      stdout: """
        Twins
        0 of 2 certified

          Bank             Passed  Failed  To run  Standing
          Alder as sender  0       2       0       failed
          Birch as sender  0       0       0       no tests

        Still to pass
          Test  Bank             Why     Note
          T001  Alder as sender  failed  debited twice
          T002  Alder as sender  failed  debited twice

        """,
    }
  })
}

test "a control character in a note is a space, but doesn't end a line" with scenarios {
  control = each("\t", "\n", "\u{0}", "\u{1b}", "\u{85}", "\u{2028}", "\u{202e}")
  with_tool(credit_transfer, () => {
    write_round(
      credit_transfer,
      one_failed.replace("no release", "\"no{control}release {control}\""),
    )
    expect run_command("in --results r1").stdout.ends_with("  failed  no release\n")
  })
}

test "the standings say which transitions a typo has left in no script" with scenarios {
  why = "no finish can be reached after it"
  standings = """
    Credit transfer
    1 of 2 certified

      Bank             Passed  Failed  To run  Standing
      Alder as sender  1       0       1       unfinished
      Birch as sender  2       0       0       certified

    Still to pass
      Test  Bank             Why      Note
      T001  Alder as sender  not run

    No longer counted
      Was   Bank             Result
      T001  Alder as sender  fail

    In no script
      No.  Line  Transition                                         Why
      4    19    settled -> asked: sender sends recall to switch    {why}
      5    21    asked -> asked: switch sends acceptance to sender  {why}

    """
  with_tool(credit_transfer.replace("asked -> returned", "asked -> asked"), () => {
    write_round(
      credit_transfer,
      all_passed.replace("1,Alder as sender,pass", "1,Alder as sender,fail"),
    )
    expect run_command("in --results r1") == CommandResult { stdout: standings }
    expect run_command("in --results r1 --out r2 --remaining")
      == CommandResult { stdout: "{standings}\nBank scripts written: 1 of 4\n" }
  })
}

test "a bank stays certified beside transitions that no bank can take" with scenarios {
  lacking = credit_transfer.replace("  supports recall\n", "")
  with_tool(lacking, () => {
    write_round(lacking, all_passed)
    why = "no bank has the features for a walk through it"
    expect run_command("in --results r1") == CommandResult {
      stdout: """
        Credit transfer
        2 of 2 certified

          Bank             Passed  Failed  To run  Standing
          Alder as sender  2       0       0       certified
          Birch as sender  2       0       0       certified

        In no script
          No.  Line  Transition                                            Why
          4    18    settled -> asked: sender sends recall to switch       {why}
          5    20    asked -> returned: switch sends acceptance to sender  {why}

        """,
    }
  })
}
