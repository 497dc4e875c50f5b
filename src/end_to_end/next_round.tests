// The folder that --results and --out write together, with and without --remaining.
import file_details
import io
import server/scenarios { CommandResult, read_file, run_command, write_file }
import ../folders { is_script }
import ./descriptions {
  all_passed, credit_transfer, one_failed, paired, relayed, relayed_sheet, with_retry,
}
import ./machine { contents_of, with_tool, write_round }

test "the next round's sheet has the results that still count" with scenarios {
  standings = """
    Credit transfer, second round
    1 of 3 certified

      Bank             Passed  Failed  To run  Standing
      Cedar as sender  0       0       2       unfinished
      Alder as sender  2       0       0       certified
      Birch as sender  0       1       1       failed

    Still to pass
      Test  Bank             Why      Note
      T001  Cedar as sender  not run
      T002  Cedar as sender  not run
      T005  Birch as sender  not run
      T006  Birch as sender  failed   no release

    """
  uncounted = "No longer counted\n  Was   Bank             Result\n  T003  Birch as sender  pass\n"
  edited = credit_transfer
    .replace("Credit transfer", "Credit transfer, second round")
    .replace("bank Alder", "bank Cedar plays sender\nbank Alder")
    .replace("Birch plays sender", "Birch plays sender\n  supports recall")
  with_tool(edited, () => {
    write_round(credit_transfer, one_failed.replace("pass", each("pass", "PASS")))
    before = contents_of("r1")
    expect run_command("in --results r1 --out r2")
      == CommandResult { stdout: "{standings}\n{uncounted}" }
    expect run_command("in --results r2") == CommandResult { stdout: standings }
    expect contents_of("r1") == before
    expect read_file("r2/results.csv")
      == "\u{feff}test,bank,result,note (issue 53fe80f7f875)\r\n"
        + "T001,Cedar as sender,,\r\nT002,Cedar as sender,,\r\n"
        + "T003,Alder as sender,pass,\r\nT004,Alder as sender,pass,log 17\r\n"
        + "T005,Birch as sender,,\r\nT006,Birch as sender,fail,no release\r\n"

    // The rest of the folder is as usual.
    expect run_command("in --out plain").exit_code == 0
    expect contents_of("r2").filter(file => file.0 != "results.csv")
      == contents_of("plain").filter(file => file.0 != "results.csv")
  })
}

test "the next round can't be written in the folder of results" with scenarios {
  earlier = each("r1", "./r1/", "link")
  out = each("r1", "r1/next", "r1/empty", "r1/empty/next", "link/next", "other/../r1/next")
  with_tool(credit_transfer, () => {
    write_round(credit_transfer, one_failed)
    io.make_folders("r1/empty")
    io.make_folders("other")
    file_details.make_symlink("r1", "link")
    before = contents_of("r1")
    expect run_command("in --results {earlier} --out {out}") == CommandResult {
      exit_code: 3,
      stderr: "paycert: can't write {out}: "
        + "the folder of results has to stay as it is, so name a new one outside it\n",
    }

    expect contents_of("r1") == before
    expect run_command("in --results {earlier} --out r1-next").exit_code == 0
  })
}

test "nothing is written when the next round would be in the folder of results" with scenarios {
  with_tool(relayed, () => {
    write_file("r1/as-issued.txt", relayed)
    write_file("r1/results.csv", relayed_sheet)
    before = contents_of(".")
    outcome = run_command("in --results r1 --out r1/next")
    expect outcome.exit_code == 3 and outcome.stdout == "" and outcome.stderr.contains("outside")
    expect contents_of(".") == before
  })
}

// Writes r2 with --remaining, and checks the report and each file against a run without it.
// Returns the scripts that were written.
fn write_remaining(count: Str) -> List<Text> {
  full = run_command("in --results r1 --out full")
  expect run_command("in --results r1 --out r2 --remaining")
    == CommandResult { stdout: "{full.stdout}\nBank scripts written: {count}\n" }

  written = contents_of("r2")
  for (name, text) in written { expect text == read_file("full/{name}") }
  written.map(file => file.0).filter(name => is_script(name))
}

const four_files: List<Text> = ["as-issued.txt", "coverage.csv", "coverage.txt", "results.csv"]

test "--remaining writes just the test that's still to pass" with scenarios {
  standings = """
    Transfer with a retry
    1 of 2 certified

      Bank             Passed  Failed  To run  Standing
      Alder as sender  2       0       0       certified
      Birch as sender  1       1       0       failed

    Still to pass
      Test  Bank             Why     Note
      T003  Birch as sender  failed  debited twice

    """
  with_tool(with_retry, () => {
    write_round(
      with_retry,
      "T001,Alder as sender,pass,\nT002,Alder as sender,pass,log 17\n"
        + "T003,Birch as sender,fail,debited twice\nT004,Birch as sender,pass,\n",
    )
    _ = write_remaining("1 of 4")
    expect contents_of("r2").map(file => file.0).filter(name => not four_files.has(name)) == [
      "banks",
      "banks/Birch",
      "banks/Birch/T003-sender.txt",
      "banks/Birch/messages",
      "banks/Birch/messages/T003-M01-transfer.json",
      "banks/Birch/messages/T003-M02-status.xml",
      "simulator",
      "simulator/T003-switch.txt",
      "simulator/messages",
      "simulator/messages/T003-M01-transfer.json",
      "simulator/messages/T003-M02-status.xml",
    ]
    expect run_command("in --results r1") == CommandResult { stdout: standings }
    expect run_command("in --results r2") == CommandResult { stdout: standings }
  })
}

test "with nothing left to pass, --remaining writes just four files" with scenarios {
  with_tool(with_retry, () => {
    write_round(with_retry, all_passed)
    _ = write_remaining("0 of 4")
    expect contents_of("r2").map(file => file.0) == four_files
  })
}

test "--remaining gives a bank only the side that it has still to pass" with scenarios {
  with_tool(with_retry.replace("Alder plays sender", "Alder plays switch, sender"), () => {
    write_round(with_retry, all_passed)
    expect write_remaining("2 of 6") == [
      "banks/Alder/T001-switch.txt",
      "banks/Alder/T002-switch.txt",
      "simulator/T001-sender.txt",
      "simulator/T002-sender.txt",
    ]
  })
}

test "--remaining writes a changed script and one with no row, by their numbers" with scenarios {
  with_tool("{with_retry}  check sender: the payer is credited\n", () => {
    write_round(with_retry, all_passed.replace("T004,Birch as sender,pass,", ""))
    expect write_remaining("2 of 4") == [
      "banks/Alder/T001-sender.txt",
      "banks/Birch/T004-sender.txt",
      "simulator/T001-switch.txt",
      "simulator/T004-switch.txt",
    ]
  })
}

test "--remaining keeps the counterpart of a paired script, though it has passed" with scenarios {
  receiver = each("Birch", "Alder")
  pairing = paired
    .replace("Alder plays sender", "Alder plays sender, receiver")
    .replace("pair Birch", "pair {receiver}")
  with_tool(pairing, () => {
    expect run_command("in --out r1").exit_code == 0
    blank = read_file("r1/results.csv") else ""
    write_file(
      "r1/results.csv",
      blank
        .replace(",,", ",pass,")
        .replace("T007,{receiver} as receiver,pass", "T007,{receiver} as receiver,fail"),
    )
    expect Set.of(write_remaining("2 of 10"))
      == Set.of(["banks/Alder/T007-sender.txt", "banks/{receiver}/T007-receiver.txt"])
  })
}

test "--remaining gives no folder to a partner that has passed and only waits" with scenarios {
  pairing = """
    sides sender, switch, receiver
    bank Alder plays sender
    bank Birch plays receiver
    pair Alder as sender, Birch as receiver
    start new
    finish done
    message transfer
    new -> done: sender sends transfer to switch
    """
  with_tool(pairing, () => {
    write_round(
      pairing,
      "T001,Alder as sender,pass,\nT002,Birch as receiver,pass,\nT003,Birch as receiver,pass,\n",
    )
    expect write_remaining("1 of 4") == ["banks/Alder/T003-sender.txt", "simulator/T003-switch.txt"]
    expect io.list_names("r2/banks") == ["Alder"]
  })
}

test "a partner that has passed runs a test again just if the switch sends to it" with scenarios {
  unrelayed = relayed
    .replace("states sent\n", "")
    .replace("new -> sent", "new -> settled")
    .replace("sent -> settled: switch sends transfer to receiver\n", "")
  (description, code, count, partners) = each<(Text, Text, Text, List<Text>)>(
    (relayed, "57fccdafd48f", "2 of 4", ["banks/Birch/T003-receiver.txt"]),
    (unrelayed, "60e433a69a5b", "1 of 4", []),
  )
  standings = """
    Paired
    1 of 2 certified

      Bank               Passed  Failed  To run  Standing
      Alder as sender    1       1       0       failed
      Birch as receiver  2       0       0       certified

    Still to pass
      Test  Bank             Why     Note
      T003  Alder as sender  failed  sent late

    """
  with_tool(description, () => {
    write_file("r1/as-issued.txt", description)
    write_file("r1/results.csv", relayed_sheet.replace("57fccdafd48f", code))
    expect run_command("in --results r1") == CommandResult { stdout: standings }
    expect Set.of(write_remaining(count))
      == Set.of(partners + ["banks/Alder/T003-sender.txt", "simulator/T003-switch.txt"])
  })
}

test "--remaining changes no other refusal" with scenarios {
  (result, out, exit_code) = each(("passed", "r2", 1), ("pass", "r1/next", 3), ("pass", "in", 3))
  with_tool(with_retry, () => {
    write_round(
      with_retry,
      all_passed.replace("4,Birch as sender,pass", "4,Birch as sender,{result}"),
    )
    before = contents_of(".")
    refusal = run_command("in --results r1 --out {out} --remaining")
    expect refusal.exit_code == exit_code and refusal.stdout == ""
    expect refusal == run_command("in --results r1 --out {out}")
    expect contents_of(".") == before
  })
}
