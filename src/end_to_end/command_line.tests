// Options, exit codes and a closed pipe.
import server/scenarios { CommandResult, run_command, start_command, write_file }
import ./descriptions { all_passed, with_gaps, with_retry }
import ./machine { contents_of, with_tool, write_round }

test "each failure has its message and exit code" with scenarios {
  with_tool("sides a\nbank Ash plays b", () => {
    expect run_command("in") == CommandResult {
      exit_code: 1,
      stderr: "paycert: in:2: no side named `b` is declared above\n",
    }

    write_file("in", "")
    expect run_command("in")
      == CommandResult { exit_code: 1, stderr: "paycert: in: there's no start state\n" }
    expect run_command("x")
      == CommandResult { exit_code: 2, stderr: "paycert: \"x\": no such file or folder\n" }
    expect run_command("").exit_code == 2
    expect run_command("--help").stdout.contains("usage")
  })
}

test "a reader that goes away ends the tool with 141" with scenarios {
  with_tool(with_gaps, () => {
    process = start_command("in")
    process.close_output()
    expect process.wait_for_exit(1m) == 141
  })
}

test "--results or --out can't be given twice, however it's spelled" with scenarios {
  results = ["--results late", "--results=late", "--results r1"]
  outs = ["--out r2", "--out=r2", "-o r2", "-or3"]
  (option, arguments) = each(
    ("--results", "{each(results)} in {each(results)}"),
    ("--out", "{each(outs)} in --results r1 {each(outs)}"),
  )
  with_tool(with_retry, () => {
    write_round(with_retry, all_passed)
    write_file("late/as-issued.txt", with_retry)
    write_file("late/results.csv", "test,bank,result,note\nT001,Alder as sender,fail,\n")
    before = contents_of(".")
    expect run_command(arguments)
      == CommandResult { exit_code: 2, stderr: "paycert: {option} was given twice (see --help)\n" }
    expect contents_of(".") == before
  })
}

test "--remaining needs both --results and --out" with scenarios {
  arguments = each("in", "in --out r2", "in --results r1", "missing --out r2")
  with_tool(with_retry, () => {
    write_round(with_retry, all_passed)
    before = contents_of(".")
    expect run_command("{arguments} --remaining") == CommandResult {
      exit_code: 2,
      stderr: "paycert: --remaining needs both --results and --out (see --help)\n",
    }

    expect contents_of(".") == before
  })
}

test "--remaining may be given twice, since neither is ignored" with scenarios {
  with_tool(with_retry, () => {
    write_round(with_retry, all_passed)
    expect run_command("in --remaining --results r1 --out r2 --remaining").stdout
      .ends_with("Bank scripts written: 0 of 4\n")
  })
}
