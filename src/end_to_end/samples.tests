// The sample messages in the written folder.
import server/scenarios { CommandResult, read_file, run_command }
import ./machine { contents_of, with_tool }

// The switch receives one transfer and drops a second. Each test says how it goes on from there.
const second_try = """
  sides sender, switch
  bank Alder plays switch
  start new
  states sent, twice, asked
  finish settled
  message transfer
  message enquiry
    | about $\{id of transfer}
  message status
    | about $\{id of transfer}
  new -> sent: sender sends transfer to switch
  sent -> twice: sender sends transfer to switch, dropped
  """

test "a reply answers the transfer that arrived, and not one that was dropped" with scenarios {
  with_tool("{second_try}\ntwice -> settled: switch sends status to sender", () => {
    expect run_command("in --out o").exit_code == 0
    expect read_file("o/banks/Alder/messages/T001-M03-status.txt") == "about T001-M01\n"
  })
}

test "a reply answers a dropped transfer if an enquiry about it arrived" with scenarios {
  (fate, about) = each(("", "T001-M02"), (", dropped", "T001-M01"))
  enquiring = """
    {second_try}
    twice -> asked: sender sends enquiry to switch{fate}
    asked -> settled: switch sends status to sender
    """
  with_tool(enquiring, () => {
    expect run_command("in --out o").exit_code == 0
    expect read_file("o/banks/Alder/messages/T001-M03-enquiry.txt") == "about T001-M02\n"
    expect read_file("o/banks/Alder/messages/T001-M04-status.txt") == "about {about}\n"
  })
}

test "a duplicate that may have no original is refused, and nothing is written" with scenarios {
  description = """
    sides sender, switch
    bank Alder plays sender
    start new
    states sent
    finish settled
    message transfer
    new -> sent: sender sends transfer to switch
    new -> sent: sender times out after 5s
    sent -> settled: sender resends transfer to switch
    """
  with_tool(description, () => {
    before = contents_of(".")
    expect run_command("in --out r1") == CommandResult {
      exit_code: 1,
      stderr: "paycert: in:9: this needs an earlier transfer from sender to switch, "
        + "but there's none on the way by lines: 8\n",
    }

    expect contents_of(".") == before
  })
}

const mt103 = """
  title MT103
  sides sender, switch
  bank Alder plays sender
  start new
  finish settled
  message transfer
    | \{1:F01BANKBEBBAXXX0000000000}\{2:I103BANKDEFFXXXXN}\{4:
    | :20:$\{id}
    | -}
  new -> settled: sender sends transfer to switch
  """

test "a SWIFT MT sample is saved as text" with scenarios {
  with_tool(mt103, () => {
    expect run_command("in --out o").exit_code == 0
    for (folder, side) in [("o/banks/Alder", "sender"), ("o/simulator", "switch")] {
      expect read_file("{folder}/messages/T001-M01-transfer.txt")
        == "\{1:F01BANKBEBBAXXX0000000000}\{2:I103BANKDEFFXXXXN}\{4:\n:20:T001-M01\n-}\n"
      expect read_file("{folder}/T001-{side}.txt") is some(script)
        and script.contains("as in messages/T001-M01-transfer.txt\n")
    }
  })
}
