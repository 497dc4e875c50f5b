// Comments in a description, and remarks that only look like them.
import server/scenarios { CommandResult, read_file, run_command, write_file }
import ./descriptions { credit_transfer }
import ./machine { with_tool, write_round }

const recalls = """
  title Recall
  sides sender, switch
  features recall
  bank Alder plays sender
  bank Birch plays sender
    supports recall
  start new
  finish settled, returned
  message transfer
  message recall
  new -> settled: sender sends transfer to switch
  settled -> returned: sender sends recall to switch

    needs recall
  """

test "a commented-out line doesn't pass its details to the one above" with scenarios {
  (commented, stderr) = each(
    (
      "bank Birch",
      "paycert: in:6: `supports` belongs below a bank, but the comment on line 5 ended what's "
        + "above it, so comment out this line too, or indent the comment further\n",
    ),
    (
      "settled ->",
      "paycert: in:14: `needs` belongs below a transition, but the comment on line 12 ended what's "
        + "above it, so comment out this line too, or indent the comment further\n",
    ),
  )
  with_tool(recalls.replace(commented, "# {commented}"), () => {
    expect run_command("in") == CommandResult { exit_code: 1, stderr }
  })
}

test "a commented-out bank that's too far in to end the one above is pointed out" with scenarios {
  with_tool(recalls.replace("bank Birch", " # bank Birch"), () => {
    outcome = run_command("in")
    expect outcome.exit_code == 0 and outcome.stdout.contains("covering 2 of 2 transitions")
    expect outcome.stderr
      == "paycert: in:6: warning: the comment on line 5 is indented too far to end what's above it, "
        + "so this line belongs to that. If it shouldn't, comment it out too\n"
  })
}

test "the details of such a bank go to the one above, whose tests are written" with scenarios {
  description = """
    title Recall
    sides sender, switch
    features recall
    bank Alder plays sender
      # bank Birch plays sender
      supports recall
    start new
    finish settled, returned
    message transfer
    message recall
    new -> settled: sender sends transfer to switch
    settled -> returned: sender sends recall to switch
      needs recall
    """
  summary = """
    Recall
    1 test, covering 2 of 2 transitions

      Banks            Tests  Transitions
      Alder as sender  1      2

    """
  with_tool(description, () => {
    outcome = run_command("in --out r1")
    expect outcome.exit_code == 0 and outcome.stdout == summary
    expect outcome.stderr.starts_with("paycert: in:6: warning: the comment on line 5 ")
    expect read_file("r1/banks/Alder/T001-sender.txt") is not none
  })
}

test "an indented comment and a blank line end nothing" with scenarios {
  commented = """
    title Recall
    sides sender, switch
    features recall
    bank Alder plays sender
      # Since its spring release.

      supports recall
    # The payment
    start new
    finish settled, returned
    message transfer
    message recall
    new -> settled: sender sends transfer to switch
    settled -> returned: sender sends recall to switch
      # check sender: the payer is credited
      needs recall
    """
  with_tool(commented, () => {
    expect run_command("in --out o") == CommandResult {
      stdout: """
        Recall
        1 test, covering 2 of 2 transitions

          Banks            Tests  Transitions
          Alder as sender  1      2

        """,
    }
  })
}

test "the folder's description has its mistakes reported, but not its warnings" with scenarios {
  with_tool(recalls, () => {
    write_round(recalls.replace("bank Birch", " # bank Birch"), "")
    outcome = run_command("in --results r1")
    expect outcome.exit_code == 0 and outcome.stderr == ""

    write_round("sides a\nbank Ash plays b", "")
    expect run_command("in --results r1/") == CommandResult {
      exit_code: 1,
      stderr: "paycert: r1/as-issued.txt:2: no side named `b` is declared above\n",
    }
  })
}

test "a comment can't swallow the line after a carriage return" with scenarios {
  swallowed = credit_transfer.replace("  needs", "  # only if licensed\r  needs")
  message = "the comment has U+000D with more text after it, which some editors show as a new "
    + "line, so replace it with an ordinary line break or a space"
  with_tool(swallowed, () => {
    expect run_command("in")
      == CommandResult { exit_code: 1, stderr: "paycert: in:20: {message}\n" }

    write_file("in", credit_transfer)
    write_round(swallowed, "")
    expect run_command("in --results r1")
      == CommandResult { exit_code: 1, stderr: "paycert: r1/as-issued.txt:20: {message}\n" }
  })
}

test "a remark at the end of a check is warned of, and stays in the script" with scenarios {
  check = "the payer is debited  # Birch got this wrong"
  remarked =
    credit_transfer.replace("sent -> rejected", "  check sender: {check}\nsent -> rejected")
  with_tool(remarked, () => {
    expect run_command("in --out r1") == CommandResult {
      stdout: """
        Credit transfer
        4 tests, covering 5 of 5 transitions

          Banks            Tests  Transitions
          Alder as sender  2      5
          Birch as sender  2      3

        """,
      stderr: "paycert: in:18: warning: this `#` isn't a comment, and banks will see it "
        + "and what follows. A comment needs a line of its own\n",
    }

    expect read_file("r1/banks/Alder/T001-sender.txt") is some(script)
      and script.contains("CHECK: {check}\n")

    // It's too late to warn of what was issued.
    write_file("in", credit_transfer)
    outcome = run_command("in --results r1")
    expect outcome.exit_code == 0 and outcome.stderr == ""
  })
}
