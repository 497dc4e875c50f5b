// The folder that --out writes, and the folders that it refuses.
import file_details
import io
import server/scenarios {
  CommandResult, check_all_or_nothing, check_concurrent, read_file, run_command, write_file,
}
import ./coverage { summary, tables }
import ./descriptions { with_gaps }
import ./machine { with_tool }

test "each player's folder gets its scripts and samples" with scenarios {
  with_tool(with_gaps, () => {
    expect run_command("in --out o") == CommandResult { stdout: summary }
    expect read_file("o/coverage.txt") == "{summary}\n{tables}"
    expect read_file("o/banks/Ash/T002-payer.txt") is some(script)
      and script.contains("1. SEND pay")
    expect read_file("o/simulator/T002-payee.txt") is some(other) and other.contains("1. DROP pay")
    expect read_file("o/banks/Elm/T004-payee.txt") is not none
    sample = read_file("o/banks/Ash/messages/T002-M01-pay.json")
    expect sample is not none and read_file("o/simulator/messages/T002-M01-pay.json") == sample
    expect read_file("o/banks/Elm/messages/T002-M01-pay.json") is none
  })
}

test "the folder has a blank sheet, and an exact copy of the description" with scenarios {
  exact = "\u{feff}{with_gaps.replace("\n", " \r\n")}\r\n# No line break ends this."
  with_tool(exact, () => {
    expect run_command("in --out o") == CommandResult { stdout: summary }
    expect read_file("o/as-issued.txt") == exact
    expect read_file("o/results.csv")
      == "\u{feff}test,bank,result,note (issue cf14701aef04)\r\n"
        + "T001,Ash as payer,,\r\nT002,Ash as payer,,\r\n"
        + "T003,Elm as payee,,\r\nT004,Elm as payee,,\r\n"
  })
}

test "a folder that has files is left alone" with scenarios {
  with_tool(with_gaps, () => {
    expect run_command("in --out o").exit_code == 0
    write_file("o/coverage.txt", "my notes")
    expect run_command("in --out o") == CommandResult {
      exit_code: 3,
      stderr: "paycert: can't write o: it already exists, so name a new or empty folder\n",
    }

    expect run_command("in --out in").exit_code == 3
    expect read_file("o/coverage.txt") == "my notes" and read_file("in") == with_gaps
  })
}

test "however a folder is spelled, a refusal says why and what to name" with scenarios {
  full = "it already exists, so name a new or empty folder"
  link = "a link can't be used, so name a new folder"
  current = "the current folder can't be used, so name a new folder"
  unnamed = "the path or the operation is invalid, so name a new folder"
  (target, why, why_with_dot) = each(
    (".", current, current),
    ("..", unnamed, unnamed),
    ("full", full, unnamed),
    ("to-empty", link, unnamed),
    ("to-full", link, unnamed),
    ("to-nothing", link, unnamed),
  )
  ending = each("", "/", "//", "/.")
  out = "{each("", "./")}{target}{ending}"
  with_tool(with_gaps, () => {
    io.make_folders("empty")
    write_file("full/notes", "mine")
    file_details.make_symlink("empty", "to-empty")
    file_details.make_symlink("full", "to-full")
    file_details.make_symlink("nothing", "to-nothing")
    before = io.walk(".", _ => true)
    expect run_command("in --out {out}") == CommandResult {
      exit_code: 3,
      stderr: "paycert: can't write {out}: {if ending == "/." { why_with_dot } else { why }}\n",
    }

    expect io.walk(".", _ => true).size == before.size
  })
}

test "whatever fails, the folder is whole or absent" with scenarios {
  set_time_limit(120s)  // It runs the tool again for each fault at each file operation.
  with_tool(with_gaps, () => check_all_or_nothing("in --out o"))
}

test "two runs at once don't mix their files" with scenarios {
  with_tool(with_gaps, () => {
    write_file("other", with_gaps.replace("Ash", "Oak"))
    check_concurrent("in --out o", "other --out o")
  })
}
