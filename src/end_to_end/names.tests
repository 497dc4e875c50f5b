// The names that a description can't use.
import server/scenarios { CommandResult, run_command, write_file }
import ./descriptions { credit_transfer }
import ./machine { with_tool, write_round }

test "a bank can't be named like a simulator" with scenarios {
  with_tool(credit_transfer.replace("Alder", "Sim-switch"), () => {
    expect run_command("in") == CommandResult {
      exit_code: 1,
      stderr: "paycert: in:4: a bank's name can't begin with `SIM-`, "
        + "since that stands for the simulator in samples\n",
    }
  })
}

test "a message's name of 250 letters is a mistake that gives the limit" with scenarios {
  long = credit_transfer
    .replace("message transfer", "message NAME")
    .replace("of transfer", "of NAME")
    .replace("sends transfer", "sends NAME")
    .replace("NAME", "m".repeat(250))
  message = "a message's name can have at most 200 characters, but this has 250"
  with_tool(long, () => {
    expect run_command("in --out o")
      == CommandResult { exit_code: 1, stderr: "paycert: in:10: {message}\n" }

    write_file("in", credit_transfer)
    write_round(long, "")
    expect run_command("in --results r1")
      == CommandResult { exit_code: 1, stderr: "paycert: r1/as-issued.txt:10: {message}\n" }
  })
}

const one_of_each_name = """
  sides <side>, hub
  features <feature>
  bank <bank> plays <side>
    supports <feature>
  start <state>
  finish paid
  message <message>
  <state> -> paid: <side> sends <message> to hub
    needs <feature>
  """

table Named | line: Int | is_limited: Bool {
  side      | 1         | true
  feature   | 2         | false
  bank      | 3         | true
  state     | 5         | false
  message   | 7         | true
}

table Length | size: Size {
  shortest   | 1
  longest    | 200
  just_over  | 201
  huge       | 5000
}

test "whatever its names' lengths, a description is written or is refused on a line" (
  lengths: [Length; 5],
) with scenarios {
  var text = Text(one_of_each_name)
  for kind in Named.all {
    text = text.replace("<{kind.name}>", "n".repeat(lengths[Int(kind)].size))
  }

  too_long = Named.all.first_where(kind => kind.is_limited and lengths[Int(kind)].size > 200)
  with_tool(text, () => {
    outcome = run_command("in --out o")
    if too_long is some(kind) {
      expect outcome == CommandResult {
        exit_code: 1,
        stderr: "paycert: in:{kind.line}: a {kind.name}'s name can have at most 200 characters, "
          + "but this has {lengths[Int(kind)].size.with_commas()}\n",
      }
    } else {
      expect outcome.exit_code == 0 and run_command("in --results o").exit_code == 0
    }
  })
}
