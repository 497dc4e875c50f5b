// The reports of what each test covers.
import csv
import server/scenarios { CommandResult, read_file, run_command }
import ./descriptions { with_gaps }
import ./machine { with_tool }

// The two parts of the report on `with_gaps`.
pub const summary = """
  Small payment
  4 tests, covering 5 of 8 transitions

    Banks         Tests  Transitions
    Ash as payer  2      5
    Elm as payee  2      3

  In no script
    No.  Line  Transition                             Why
    6    19    paid -> returned: payee does a refund  no bank has the features for a walk through it
    7    21    new -> stuck: payer does nothing       no finish can be reached after it
    8    22    orphan -> paid: payee does magic       it can't be reached from the start

  """

pub const tables = """
  Transitions
    No.  Line  Transition
    1    12    new -> paid: payer sends pay to payee
    2    14    new -> lost: payer sends pay to payee, dropped
    3    15    lost -> expired: payer times out after 20s
    4    16    paid -> recalled: payer sends recall to payee
    5    18    recalled -> returned: payee does the reversal
    6    19    paid -> returned: payee does a refund
    7    21    new -> stuck: payer does nothing
    8    22    orphan -> paid: payee does magic

  Below, * marks a transition that no other test in its table covers.

  Ash as payer
    Test  Ends in   Features  Transitions, in order
    T001  returned  recall    1* 4* 5*
    T002  expired   -         2* 3*

    Left out  Why
    6         Ash lacks refund
    7         no finish can be reached after it
    8         it can't be reached from the start

  Elm as payee
    Test  Ends in  Features  Transitions, in order
    T003  paid     -         1*
    T004  expired  -         2* 3*

    Left out  Why
    4         Elm lacks recall
    5         every walk through it needs a feature that's lacking
    6         Elm lacks refund
    7         no finish can be reached after it
    8         it can't be reached from the start

  """

test "the report says what each test covers and what none does" with scenarios {
  with_tool(with_gaps, () => {
    expect run_command("in") == CommandResult { stdout: "{summary}\n{tables}" }
  })
}

test "the spreadsheet has a row for each step and each omission" with scenarios {
  with_tool(with_gaps, () => {
    expect run_command("in --out o").exit_code == 0
    rows = csv.rows(read_file("o/coverage.csv") else "", ',').map(row => row.join("|"))
    expect rows.size == 17
    expect rows[0] == "banks|test|step|number|line|transition|why left out"
    expect rows[4] == "Ash as payer|T002|1|2|14|new -> lost: payer sends pay to payee, dropped|"
    expect rows[6] == "Ash as payer|||6|19|paid -> returned: payee does a refund|Ash lacks refund"
  })
}

test "a pairing is spared whatever either of its banks lacks" with scenarios {
  description = """
    title Coverage
    sides sender, switch
    features recall, retry
    bank Alder plays sender
      supports recall
    bank Birch plays switch
    pair Alder as sender, Birch as switch
    pair Birch as switch, Alder as sender
    start new
    states lost, asked, stuck, orphan
    finish settled, returned
    message transfer
    message recall
    new -> settled: sender sends transfer to switch
    new -> lost: sender sends transfer to switch, dropped
      needs retry of sender
    lost -> settled: sender resends transfer to switch
    settled -> asked: sender sends recall to switch
      needs recall
    asked -> returned: switch does the refund
    new -> stuck: switch times out after 20s
    orphan -> settled: switch does a repair
    """
  report = """
    Coverage
    4 tests, covering 5 of 7 transitions

      Banks                             Tests  Transitions
      Alder as sender                   1      3
      Birch as switch                   2      3
      Alder as sender, Birch as switch  1      1

    In no script
      No.  Line  Transition                                Why
      6    21    new -> stuck: switch times out after 20s  no finish can be reached after it
      7    22    orphan -> settled: switch does a repair   it can't be reached from the start

    Transitions
      No.  Line  Transition
      1    14    new -> settled: sender sends transfer to switch
      2    15    new -> lost: sender sends transfer to switch, dropped
      3    17    lost -> settled: sender resends transfer to switch
      4    18    settled -> asked: sender sends recall to switch
      5    20    asked -> returned: switch does the refund
      6    21    new -> stuck: switch times out after 20s
      7    22    orphan -> settled: switch does a repair

    Below, * marks a transition that no other test in its table covers.

    Alder as sender
      Test  Ends in   Features  Transitions, in order
      T001  returned  recall    1* 4* 5*

      Left out  Why
      2         Alder lacks retry
      3         every walk through it needs a feature that's lacking
      6         no finish can be reached after it
      7         it can't be reached from the start

    Birch as switch
      Test  Ends in  Features  Transitions, in order
      T002  settled  -         1*
      T003  settled  -         2* 3*

      Left out  Why
      4         Birch lacks recall
      5         every walk through it needs a feature that's lacking
      6         no finish can be reached after it
      7         it can't be reached from the start

    Alder as sender, Birch as switch
      Test  Ends in  Features  Transitions, in order
      T004  settled  -         1*

      Left out  Why
      2         Alder lacks retry
      3         every walk through it needs a feature that's lacking
      4         Birch lacks recall
      5         every walk through it needs a feature that's lacking
      6         no finish can be reached after it
      7         it can't be reached from the start

    """
  with_tool(description, () => { expect run_command("in") == CommandResult { stdout: report } })
}

test "a feature that only the simulator needs isn't shown against a bank" with scenarios {
  with_tool(with_gaps.replace("needs recall", "needs recall of payer"), () => {
    report = run_command("in").stdout
    expect report.contains("T001  returned  recall of payer  1* 4* 5*")
    expect report.contains("T003  returned  -         1* 4* 5*")
  })
}

test "a transition that only a later bank can take is in a script" with scenarios {
  with_tool(with_gaps.replace("Elm plays payee", "Elm plays payee\nsupports refund"), () => {
    expect run_command("in --out o").stdout == """
      Small payment
      4 tests, covering 6 of 8 transitions

        Banks         Tests  Transitions
        Ash as payer  2      5
        Elm as payee  2      4

      In no script
        No.  Line  Transition                        Why
        7    22    new -> stuck: payer does nothing  no finish can be reached after it
        8    23    orphan -> paid: payee does magic  it can't be reached from the start

      """
  })
}

test "a tab in a transition is a space in the report" with scenarios {
  with_tool(with_gaps.replace("does a refund", "does a\trefund"), () => {
    expect run_command("in").stdout == "{summary}\n{tables}"
  })
}

test "a bank that can take no test is told so" with scenarios {
  with_tool("sides a\nbank Ash plays a\nstart new\nfinish paid", () => {
    expect run_command("in").stdout
      .ends_with("Ash as a\n  No tests: no walk from start to finish applies.\n")
  })
}

test "a bank that lacks what every walk needs gets no tests, and the reason" with scenarios {
  description = """
    sides sender, switch
    features instant
    bank Alder plays sender
      supports instant
    bank Birch plays sender
    start new
    finish settled
    message transfer
    new -> settled: sender sends transfer to switch
      needs instant of sender
    """
  report = """
    Payment certification
    1 test, covering 1 of 1 transition

      Banks            Tests  Transitions
      Alder as sender  1      1
      Birch as sender  0      0

    Transitions
      No.  Line  Transition
      1    9     new -> settled: sender sends transfer to switch

    Below, * marks a transition that no other test in its table covers.

    Alder as sender
      Test  Ends in  Features           Transitions, in order
      T001  settled  instant of sender  1*

    Birch as sender
      No tests: no walk from start to finish applies.

      Left out  Why
      1         Birch lacks instant

    """
  with_tool(description, () => { expect run_command("in") == CommandResult { stdout: report } })
}
