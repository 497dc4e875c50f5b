// These tests run the real main on a simulated machine.
import file_details
import io
import server/scenarios { CommandResult, read_file, run_command, write_file }
import ./end_to_end/descriptions { all_passed, credit_transfer, one_failed, paired, with_retry }
import ./end_to_end/machine { contents_of, with_tool, write_round }

test "by a new sheet, every script is still to pass" with scenarios {
  with_tool(credit_transfer, () => {
    expect run_command("in --out r1") == CommandResult {
      stdout: """
        Credit transfer
        4 tests, covering 5 of 5 transitions

          Banks            Tests  Transitions
          Alder as sender  2      5
          Birch as sender  2      3

        """,
    }

    expect run_command("in --results r1") == CommandResult {
      stdout: """
        Credit transfer
        0 of 2 certified

          Bank             Passed  Failed  To run  Standing
          Alder as sender  0       0       2       unfinished
          Birch as sender  0       0       2       unfinished

        Still to pass
          Test  Bank             Why      Note
          T001  Alder as sender  not run
          T002  Alder as sender  not run
          T003  Birch as sender  not run
          T004  Birch as sender  not run

        """,
    }
  })
}

test "paired banks each have a result, on a sheet as a spreadsheet saves it" with scenarios {
  with_tool(paired, () => {
    write_file("r1/as-issued.txt", paired)
    write_file(
      "r1/results.csv",
      "\u{feff}test;bank;result;note\r\nT006;Alder as sender;;booked\r\n"
        + "T005;Birch as receiver;Fail;\"late; see \"\"log 4\"\",\npage 2\"\r\n;;;\r\n"
        + "T005;Alder as sender; PASS ;\r\n\"T004\";\"Birch as receiver\";\"pass\";\"\"\r\n"
        + "T003;Birch as receiver;pass;\r\n\r\nT002;Alder as sender;pass;\r\n"
        + "T001;Alder as sender;Pass;\r\n",
    )
    expect run_command("in --results r1") == CommandResult {
      stdout: """
        Paired
        0 of 2 certified

          Bank               Passed  Failed  To run  Standing
          Alder as sender    3       0       1       unfinished
          Birch as receiver  2       1       1       failed

        Still to pass
          Test  Bank               Why      Note
          T005  Birch as receiver  failed   late; see "log 4", page 2
          T006  Alder as sender    not run  booked
          T006  Birch as receiver  not run

        """,
    }
  })
}

test "a changed sample undoes a result, and another side's check doesn't" with scenarios {
  edited = credit_transfer
    .replace("<Rejected", "<Rejected code=\"AC04\"")
    .replace("transfer to switch", "transfer to switch\n  check switch: it is logged")
  with_tool(edited, () => {
    write_round(credit_transfer, one_failed)
    expect run_command("in --results r1") == CommandResult {
      stdout: """
        Credit transfer
        0 of 2 certified

          Bank             Passed  Failed  To run  Standing
          Alder as sender  1       0       1       unfinished
          Birch as sender  1       0       1       unfinished

        Still to pass
          Test  Bank             Why      Note
          T002  Alder as sender  not run
          T004  Birch as sender  not run

        No longer counted
          Was   Bank             Result
          T002  Alder as sender  pass
          T004  Birch as sender  fail

        """,
    }
  })
}

test "a failure counts for each script that's the same" with scenarios {
  twins = """
    title Twins
    sides sender, switch
    features instant
    bank Alder plays sender
      supports instant
    bank Birch plays sender
    start new
    finish done
    message transfer
    new -> done: sender sends transfer to switch
      needs instant
    new -> done: sender sends transfer to switch
      needs instant
    """
  with_tool(twins, () => {
    write_round(twins, "T001,Alder as sender,pass,fine\nT002,Alder as sender,fail,debited twice\n")
    expect run_command("in --results r1") == CommandResult {
      stdout: """
        Twins
        0 of 2 certified

          Bank             Passed  Failed  To run  Standing
          Alder as sender  0       2       0       failed
          Birch as sender  0       0       0       no tests

        Still to pass
          Test  Bank             Why     Note
          T001  Alder as sender  failed  debited twice
          T002  Alder as sender  failed  debited twice

        """,
    }
  })
}

test "when every script has passed, there's just the table" with scenarios {
  with_tool(credit_transfer, () => {
    write_round(credit_transfer, all_passed)
    expect run_command("in --results r1").stdout == """
      Credit transfer
      2 of 2 certified

        Bank             Passed  Failed  To run  Standing
        Alder as sender  2       0       0       certified
        Birch as sender  2       0       0       certified

      """
  })
}

test "a control character in a note is a space, but doesn't end a line" with scenarios {
  control = each("\t", "\n", "\u{0}", "\u{1b}", "\u{85}", "\u{2028}", "\u{202e}")
  with_tool(credit_transfer, () => {
    write_round(
      credit_transfer,
      one_failed.replace("no release", "\"no{control}release {control}\""),
    )
    expect run_command("in --results r1").stdout.ends_with("  failed  no release\n")
  })
}

test "both files have to be readable" with scenarios {
  name = each("as-issued.txt", "results.csv")
  with_tool(credit_transfer, () => {
    write_round(credit_transfer, one_failed)
    write_file("r1/{name}", [u8(0xe9)])
    outcome = run_command("in --results r1")
    expect outcome.exit_code == 2 and outcome.stdout == "" and outcome.stderr.contains("UTF-8")

    io.remove("r1/{name}")
    expect run_command("in --results r1")
      == CommandResult { exit_code: 2, stderr: "paycert: \"r1/{name}\": no such file or folder\n" }
  })
}

test "the next round's sheet has the results that still count" with scenarios {
  standings = """
    Credit transfer, second round
    1 of 3 certified

      Bank             Passed  Failed  To run  Standing
      Cedar as sender  0       0       2       unfinished
      Alder as sender  2       0       0       certified
      Birch as sender  0       1       1       failed

    Still to pass
      Test  Bank             Why      Note
      T001  Cedar as sender  not run
      T002  Cedar as sender  not run
      T005  Birch as sender  not run
      T006  Birch as sender  failed   no release

    """
  uncounted = "No longer counted\n  Was   Bank             Result\n  T003  Birch as sender  pass\n"
  edited = credit_transfer
    .replace("Credit transfer", "Credit transfer, second round")
    .replace("bank Alder", "bank Cedar plays sender\nbank Alder")
    .replace("Birch plays sender", "Birch plays sender\n  supports recall")
  with_tool(edited, () => {
    write_round(credit_transfer, one_failed.replace("pass", each("pass", "PASS")))
    before = contents_of("r1")
    expect run_command("in --results r1 --out r2")
      == CommandResult { stdout: "{standings}\n{uncounted}" }
    expect run_command("in --results r2") == CommandResult { stdout: standings }
    expect contents_of("r1") == before
    expect read_file("r2/results.csv")
      == "\u{feff}test,bank,result,note (issue 53fe80f7f875)\r\n"
        + "T001,Cedar as sender,,\r\nT002,Cedar as sender,,\r\n"
        + "T003,Alder as sender,pass,\r\nT004,Alder as sender,pass,log 17\r\n"
        + "T005,Birch as sender,,\r\nT006,Birch as sender,fail,no release\r\n"

    // The rest of the folder is as usual.
    expect run_command("in --out plain").exit_code == 0
    expect contents_of("r2").filter(file => file.0 != "results.csv")
      == contents_of("plain").filter(file => file.0 != "results.csv")
  })
}

test "a mistake in the sheet prints no report and writes nothing" with scenarios {
  with_tool(credit_transfer, () => {
    write_round(
      credit_transfer,
      "T001,Alder as sender,pass,\"two\nlines\"\nT003,Alder as sender,pass,\n",
    )
    before = contents_of(".")
    expect run_command("in --results r1 --out r2") == CommandResult {
      exit_code: 1,
      stderr: "paycert: r1/results.csv:4: no test `T003` was issued to `Alder as sender`\n",
    }

    expect contents_of(".") == before
  })
}

test "the next round can't be written in the folder of results" with scenarios {
  earlier = each("r1", "./r1/", "link")
  out = each("r1", "r1/next", "r1/empty", "r1/empty/next", "link/next", "other/../r1/next")
  with_tool(credit_transfer, () => {
    write_round(credit_transfer, one_failed)
    io.make_folders("r1/empty")
    io.make_folders("other")
    file_details.make_symlink("r1", "link")
    before = contents_of("r1")
    expect run_command("in --results {earlier} --out {out}") == CommandResult {
      exit_code: 3,
      stderr: "paycert: can't write {out}: "
        + "the folder of results has to stay as it is, so name a new one outside it\n",
    }

    expect contents_of("r1") == before
    expect run_command("in --results {earlier} --out r1-next").exit_code == 0
  })
}

// Writes r2 with --remaining, and checks the report and each file against a run without it.
// Returns the scripts that were written.
fn write_remaining(count: Str) -> List<Text> {
  full = run_command("in --results r1 --out full")
  expect run_command("in --results r1 --out r2 --remaining")
    == CommandResult { stdout: "{full.stdout}\nBank scripts written: {count}\n" }

  written = contents_of("r2")
  for (name, text) in written { expect text == read_file("full/{name}") }
  written.map(file => file.0).filter(name => name.contains("/T") and not name.contains("messages/"))
}

const four_files: List<Text> = ["as-issued.txt", "coverage.csv", "coverage.txt", "results.csv"]

test "--remaining writes just the test that's still to pass" with scenarios {
  standings = """
    Transfer with a retry
    1 of 2 certified

      Bank             Passed  Failed  To run  Standing
      Alder as sender  2       0       0       certified
      Birch as sender  1       1       0       failed

    Still to pass
      Test  Bank             Why     Note
      T003  Birch as sender  failed  debited twice

    """
  with_tool(with_retry, () => {
    write_round(
      with_retry,
      "T001,Alder as sender,pass,\nT002,Alder as sender,pass,log 17\n"
        + "T003,Birch as sender,fail,debited twice\nT004,Birch as sender,pass,\n",
    )
    _ = write_remaining("1 of 4")
    expect contents_of("r2").map(file => file.0).filter(name => not four_files.has(name)) == [
      "banks",
      "banks/Birch",
      "banks/Birch/T003-sender.txt",
      "banks/Birch/messages",
      "banks/Birch/messages/T003-M01-transfer.json",
      "banks/Birch/messages/T003-M02-status.xml",
      "simulator",
      "simulator/T003-switch.txt",
      "simulator/messages",
      "simulator/messages/T003-M01-transfer.json",
      "simulator/messages/T003-M02-status.xml",
    ]
    expect run_command("in --results r1") == CommandResult { stdout: standings }
    expect run_command("in --results r2") == CommandResult { stdout: standings }
  })
}

test "with nothing left to pass, --remaining writes just four files" with scenarios {
  with_tool(with_retry, () => {
    write_round(with_retry, all_passed)
    _ = write_remaining("0 of 4")
    expect contents_of("r2").map(file => file.0) == four_files
  })
}

test "--remaining gives a bank only the side that it has still to pass" with scenarios {
  with_tool(with_retry.replace("Alder plays sender", "Alder plays switch, sender"), () => {
    write_round(with_retry, all_passed)
    expect write_remaining("2 of 6") == [
      "banks/Alder/T001-switch.txt",
      "banks/Alder/T002-switch.txt",
      "simulator/T001-sender.txt",
      "simulator/T002-sender.txt",
    ]
  })
}

test "--remaining writes a changed script and one with no row, by their numbers" with scenarios {
  with_tool("{with_retry}  check sender: the payer is credited\n", () => {
    write_round(with_retry, all_passed.replace("T004,Birch as sender,pass,", ""))
    expect write_remaining("2 of 4") == [
      "banks/Alder/T001-sender.txt",
      "banks/Birch/T004-sender.txt",
      "simulator/T001-switch.txt",
      "simulator/T004-switch.txt",
    ]
  })
}

test "--remaining keeps the counterpart of a paired script, though it has passed" with scenarios {
  receiver = each("Birch", "Alder")
  pairing = paired
    .replace("Alder plays sender", "Alder plays sender, receiver")
    .replace("pair Birch", "pair {receiver}")
  with_tool(pairing, () => {
    expect run_command("in --out r1").exit_code == 0
    blank = read_file("r1/results.csv") else ""
    write_file(
      "r1/results.csv",
      blank
        .replace(",,", ",pass,")
        .replace("T007,{receiver} as receiver,pass", "T007,{receiver} as receiver,fail"),
    )
    expect Set.of(write_remaining("2 of 10"))
      == Set.of(["banks/Alder/T007-sender.txt", "banks/{receiver}/T007-receiver.txt"])
  })
}

test "--remaining gives no folder to a partner that has passed and only waits" with scenarios {
  pairing = """
    sides sender, switch, receiver
    bank Alder plays sender
    bank Birch plays receiver
    pair Alder as sender, Birch as receiver
    start new
    finish done
    message transfer
    new -> done: sender sends transfer to switch
    """
  with_tool(pairing, () => {
    write_round(
      pairing,
      "T001,Alder as sender,pass,\nT002,Birch as receiver,pass,\nT003,Birch as receiver,pass,\n",
    )
    expect write_remaining("1 of 4") == ["banks/Alder/T003-sender.txt", "simulator/T003-switch.txt"]
    expect io.list_names("r2/banks") == ["Alder"]
  })
}

test "--remaining changes no other refusal" with scenarios {
  (result, out, exit_code) = each(("passed", "r2", 1), ("pass", "r1/next", 3), ("pass", "in", 3))
  with_tool(with_retry, () => {
    write_round(
      with_retry,
      all_passed.replace("4,Birch as sender,pass", "4,Birch as sender,{result}"),
    )
    before = contents_of(".")
    refusal = run_command("in --results r1 --out {out} --remaining")
    expect refusal.exit_code == exit_code and refusal.stdout == ""
    expect refusal == run_command("in --results r1 --out {out}")
    expect contents_of(".") == before
  })
}

// The folder's blank sheet, with a pass on every row.
fn passed_sheet(folder: Str) -> Text {
  (read_file("{folder}/results.csv") else panic("no sheet")).replace(",,", ",pass,")
}

const not_issued =
  "this sheet wasn't issued with this as-issued.txt, " + "so its results may be for other scripts"

test "an old sheet in a new round's folder is refused" with scenarios {
  with_tool(credit_transfer, () => {
    expect run_command("in --out r1").exit_code == 0
    write_file("in", credit_transfer.replace("125.00", "999.00"))
    expect run_command("in --out r2").exit_code == 0
    write_file("r2/results.csv", passed_sheet("r1"))
    before = contents_of(".")
    expect run_command("in --results r2{each("", " --out r3", " --out r3 --remaining")}")
      == CommandResult { exit_code: 1, stderr: "paycert: r2/results.csv:1: {not_issued}\n" }
    expect contents_of(".") == before
  })
}

test "a sheet still counts when as-issued.txt has gained Windows line endings" with scenarios {
  with_tool("# Second round\n{credit_transfer}", () => {
    write_file("r1/as-issued.txt", credit_transfer.replace("\n", "\r\n"))
    write_file(
      "r1/results.csv",
      "\u{feff}test;bank;result;note (issue cd1b3eca95dd)\r\n"
        + "T001;Alder as sender;pass;\r\nT002;Alder as sender;pass;\r\n"
        + "T003;Birch as sender;pass;\r\nT004;Birch as sender;pass;\r\n",
    )
    expect run_command("in --results r1") == CommandResult {
      stdout: """
        Credit transfer
        2 of 2 certified

          Bank             Passed  Failed  To run  Standing
          Alder as sender  2       0       0       certified
          Birch as sender  2       0       0       certified

        """,
    }
  })
}

// What the engineer may change between rounds. Only the first three change a script.
table Edit | before: Str  | after: Str {
  amount   | "125"        | "1125"
  check    | "  needs"    | "  check sender: it's logged\n  needs"
  feature  | "  supports" | "  # supports"
  title    | "Credit"     | "New Credit"
  comment  | "start"      | "# Later\nstart"
  space    | "start"      | " start"
  windows  | "\n"         | "\r\n"
}

type Edits = List<Edit> where it.size <= 2

fn edited(original: Str, edits: Edits) -> Text {
  var text = Text(original)
  for change in edits {
    text = text.replace("\r", "").replace(change.before, change.after)
  }

  text
}

test "a sheet, blank or carried, counts just beside the description that it was issued with" (
  edits: [Edits; 2],
  note: Text,
  has_mark: Bool,
) with scenarios {
  mark = if has_mark { "\u{feff}" } else { "" }
  first = "{mark}{edited(credit_transfer, edits[0])}"
  second = edited(first, edits[1])
  with_tool(first, () => {
    expect run_command("in --out r1").exit_code == 0
    entered_note = ",pass,\"{note.replace("\"", "\"\"")}\""
    write_file("r1/results.csv", passed_sheet("r1").replace(",pass,", entered_note))
    write_file("in", second)
    expect run_command("in --results r1 --out r2").exit_code == 0
    expect run_command("in --results r2").exit_code == 0

    is_same = first.replace("\r", "") == second.replace("\r", "")
    for (sheet_from, description_from) in [("r1", "r2"), ("r2", "r1")] {
      write_file("mixed/results.csv", read_file("{sheet_from}/results.csv") else "")
      write_file("mixed/as-issued.txt", read_file("{description_from}/as-issued.txt") else "")
      wanted = if is_same {
        run_command("in --results {sheet_from}")
      } else {
        CommandResult { exit_code: 1, stderr: "paycert: mixed/results.csv:1: {not_issued}\n" }
      }

      expect run_command("in --results mixed") == wanted
    }
  })
}

test "the standings say which transitions a typo has left in no script" with scenarios {
  why = "no finish can be reached after it"
  standings = """
    Credit transfer
    1 of 2 certified

      Bank             Passed  Failed  To run  Standing
      Alder as sender  1       0       1       unfinished
      Birch as sender  2       0       0       certified

    Still to pass
      Test  Bank             Why      Note
      T001  Alder as sender  not run

    No longer counted
      Was   Bank             Result
      T001  Alder as sender  fail

    In no script
      No.  Line  Transition                                         Why
      4    19    settled -> asked: sender sends recall to switch    {why}
      5    21    asked -> asked: switch sends acceptance to sender  {why}

    """
  with_tool(credit_transfer.replace("asked -> returned", "asked -> asked"), () => {
    write_round(
      credit_transfer,
      all_passed.replace("1,Alder as sender,pass", "1,Alder as sender,fail"),
    )
    expect run_command("in --results r1") == CommandResult { stdout: standings }
    expect run_command("in --results r1 --out r2 --remaining")
      == CommandResult { stdout: "{standings}\nBank scripts written: 1 of 4\n" }
  })
}

test "a bank stays certified beside transitions that no bank can take" with scenarios {
  lacking = credit_transfer.replace("  supports recall\n", "")
  with_tool(lacking, () => {
    write_round(lacking, all_passed)
    why = "no bank has the features for a walk through it"
    expect run_command("in --results r1") == CommandResult {
      stdout: """
        Credit transfer
        2 of 2 certified

          Bank             Passed  Failed  To run  Standing
          Alder as sender  2       0       0       certified
          Birch as sender  2       0       0       certified

        In no script
          No.  Line  Transition                                            Why
          4    18    settled -> asked: sender sends recall to switch       {why}
          5    20    asked -> returned: switch sends acceptance to sender  {why}

        """,
    }
  })
}
