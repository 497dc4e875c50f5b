// Which folders of results are read, and which are refused.
import io
import server/scenarios { CommandResult, read_file, run_command, write_file }
import ./descriptions { credit_transfer, one_failed, relayed, relayed_sheet }
import ./machine { contents_of, with_tool, write_round }

test "both files have to be readable" with scenarios {
  name = each("as-issued.txt", "results.csv")
  with_tool(credit_transfer, () => {
    write_round(credit_transfer, one_failed)
    write_file("r1/{name}", [u8(0xe9)])
    outcome = run_command("in --results r1")
    expect outcome.exit_code == 2 and outcome.stdout == "" and outcome.stderr.contains("UTF-8")

    io.remove("r1/{name}")
    expect run_command("in --results r1")
      == CommandResult { exit_code: 2, stderr: "paycert: \"r1/{name}\": no such file or folder\n" }
  })
}

test "a mistake in the sheet prints no report and writes nothing" with scenarios {
  with_tool(credit_transfer, () => {
    write_round(
      credit_transfer,
      "T001,Alder as sender,pass,\"two\nlines\"\nT003,Alder as sender,pass,\n",
    )
    before = contents_of(".")
    expect run_command("in --results r1 --out r2") == CommandResult {
      exit_code: 1,
      stderr: "paycert: r1/results.csv:4: no test `T003` was issued to `Alder as sender`\n",
    }

    expect contents_of(".") == before
  })
}

test "a result that's added below an earlier one is refused, with both lines" with scenarios {
  with_tool(relayed, () => {
    write_file("r1/as-issued.txt", relayed)
    write_file("r1/results.csv", "{relayed_sheet}T003,Alder as sender,pass,run again\n")
    expect run_command("in --results r1") == CommandResult {
      exit_code: 1,
      stderr: "paycert: r1/results.csv:6: T003 for Alder as sender is already on line 4\n",
    }
  })
}

// The folder's blank sheet, with a pass on every row.
fn passed_sheet(folder: Str) -> Text {
  (read_file("{folder}/results.csv") else panic("no sheet")).replace(",,", ",pass,")
}

const not_issued =
  "this sheet wasn't issued with this as-issued.txt, " + "so its results may be for other scripts"

test "an old sheet in a new round's folder is refused" with scenarios {
  with_tool(credit_transfer, () => {
    expect run_command("in --out r1").exit_code == 0
    write_file("in", credit_transfer.replace("125.00", "999.00"))
    expect run_command("in --out r2").exit_code == 0
    write_file("r2/results.csv", passed_sheet("r1"))
    before = contents_of(".")
    expect run_command("in --results r2{each("", " --out r3", " --out r3 --remaining")}")
      == CommandResult { exit_code: 1, stderr: "paycert: r2/results.csv:1: {not_issued}\n" }
    expect contents_of(".") == before
  })
}

test "a sheet still counts when as-issued.txt has gained Windows line endings" with scenarios {
  with_tool("# Second round\n{credit_transfer}", () => {
    write_file("r1/as-issued.txt", credit_transfer.replace("\n", "\r\n"))
    write_file(
      "r1/results.csv",
      "\u{feff}test;bank;result;note (issue cd1b3eca95dd)\r\n"
        + "T001;Alder as sender;pass;\r\nT002;Alder as sender;pass;\r\n"
        + "T003;Birch as sender;pass;\r\nT004;Birch as sender;pass;\r\n",
    )
    expect run_command("in --results r1") == CommandResult {
      stdout: """
        Credit transfer
        2 of 2 certified

          Bank             Passed  Failed  To run  Standing
          Alder as sender  2       0       0       certified
          Birch as sender  2       0       0       certified

        """,
    }
  })
}

// What the engineer may change between rounds. Only the first three change a script.
table Edit | before: Str  | after: Str {
  amount   | "125"        | "1125"
  check    | "  needs"    | "  check sender: it's logged\n  needs"
  feature  | "  supports" | "  # supports"
  title    | "Credit"     | "New Credit"
  comment  | "start"      | "# Later\nstart"
  space    | "start"      | " start"
  windows  | "\n"         | "\r\n"
}

type Edits = List<Edit> where it.size <= 2

fn edited(original: Str, edits: Edits) -> Text {
  var text = Text(original)
  for change in edits {
    text = text.replace("\r", "").replace(change.before, change.after)
  }

  text
}

test "a sheet, blank or carried, counts just beside the description that it was issued with" (
  edits: [Edits; 2],
  note: Text,
  has_mark: Bool,
) with scenarios {
  mark = if has_mark { "\u{feff}" } else { "" }
  first = "{mark}{edited(credit_transfer, edits[0])}"
  second = edited(first, edits[1])
  with_tool(first, () => {
    expect run_command("in --out r1").exit_code == 0
    entered_note = ",pass,\"{note.replace("\"", "\"\"")}\""
    write_file("r1/results.csv", passed_sheet("r1").replace(",pass,", entered_note))
    write_file("in", second)
    expect run_command("in --results r1 --out r2").exit_code == 0
    expect run_command("in --results r2").exit_code == 0

    is_same = first.replace("\r", "") == second.replace("\r", "")
    for (sheet_from, description_from) in [("r1", "r2"), ("r2", "r1")] {
      write_file("mixed/results.csv", read_file("{sheet_from}/results.csv") else "")
      write_file("mixed/as-issued.txt", read_file("{description_from}/as-issued.txt") else "")
      wanted = if is_same {
        run_command("in --results {sheet_from}")
      } else {
        CommandResult { exit_code: 1, stderr: "paycert: mixed/results.csv:1: {not_issued}\n" }
      }

      expect run_command("in --results mixed") == wanted
    }
  })
}
