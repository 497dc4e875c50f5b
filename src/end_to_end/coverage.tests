// The reports of what each test covers.
import csv
import server/scenarios { CommandResult, read_file, run_command }
import ./descriptions { with_gaps }
import ./machine { with_tool }

// The two parts of the report on `with_gaps`.
pub const summary = """
  Small payment
  4 tests, covering 5 of 8 transitions

    Banks         Tests  Transitions
    Ash as payer  2      5
    Elm as payee  2      3

  In no script
    No.  Line  Transition                             Why
    6    19    paid -> returned: payee does a refund  no bank has the features for a walk through it
    7    21    new -> stuck: payer does nothing       no finish can be reached after it
    8    22    orphan -> paid: payee does magic       it can't be reached from the start

  """

pub const tables = """
  Transitions
    No.  Line  Transition
    1    12    new -> paid: payer sends pay to payee
    2    14    new -> lost: payer sends pay to payee, dropped
    3    15    lost -> expired: payer times out after 20s
    4    16    paid -> recalled: payer sends recall to payee
    5    18    recalled -> returned: payee does the reversal
    6    19    paid -> returned: payee does a refund
    7    21    new -> stuck: payer does nothing
    8    22    orphan -> paid: payee does magic

  Below, * marks a transition that no other test in its table covers.

  Ash as payer
    Test  Ends in   Features  Transitions, in order
    T001  returned  recall    1* 4* 5*
    T002  expired   -         2* 3*

    Left out  Why
    6         Ash lacks refund
    7         no finish can be reached after it
    8         it can't be reached from the start

  Elm as payee
    Test  Ends in  Features  Transitions, in order
    T003  paid     -         1*
    T004  expired  -         2* 3*

    Left out  Why
    4         Elm lacks recall
    5         every walk through it needs a feature that's lacking
    6         Elm lacks refund
    7         no finish can be reached after it
    8         it can't be reached from the start

  """

test "the report says what each test covers and what none does" with scenarios {
  with_tool(with_gaps, () => {
    expect run_command("in") == CommandResult { stdout: "{summary}\n{tables}" }
  })
}

test "the spreadsheet has a row for each step and each omission" with scenarios {
  with_tool(with_gaps, () => {
    expect run_command("in --out o").exit_code == 0
    rows = csv.rows(read_file("o/coverage.csv") else "", ',').map(row => row.join("|"))
    expect rows.size == 17
    expect rows[0] == "banks|test|step|number|line|transition|why left out"
    expect rows[4] == "Ash as payer|T002|1|2|14|new -> lost: payer sends pay to payee, dropped|"
    expect rows[6] == "Ash as payer|||6|19|paid -> returned: payee does a refund|Ash lacks refund"
  })
}

test "a feature that only the simulator needs isn't shown against a bank" with scenarios {
  with_tool(with_gaps.replace("needs recall", "needs recall of payer"), () => {
    report = run_command("in").stdout
    expect report.contains("T001  returned  recall of payer  1* 4* 5*")
    expect report.contains("T003  returned  -         1* 4* 5*")
  })
}

test "a transition that only a later bank can take is in a script" with scenarios {
  with_tool(with_gaps.replace("Elm plays payee", "Elm plays payee\nsupports refund"), () => {
    expect run_command("in --out o").stdout == """
      Small payment
      4 tests, covering 6 of 8 transitions

        Banks         Tests  Transitions
        Ash as payer  2      5
        Elm as payee  2      4

      In no script
        No.  Line  Transition                        Why
        7    22    new -> stuck: payer does nothing  no finish can be reached after it
        8    23    orphan -> paid: payee does magic  it can't be reached from the start

      """
  })
}

test "a tab in a transition is a space in the report" with scenarios {
  with_tool(with_gaps.replace("does a refund", "does a\trefund"), () => {
    expect run_command("in").stdout == "{summary}\n{tables}"
  })
}

test "a bank that can take no test is told so" with scenarios {
  with_tool("sides a\nbank Ash plays a\nstart new\nfinish paid", () => {
    expect run_command("in").stdout
      .ends_with("Ash as a\n  No tests: no walk from start to finish applies.\n")
  })
}
