import ./parse { parse }

const description = """
  sides payer, payee
  features recall, retry
  bank Ash plays payer, payee
    supports recall
  bank Elm plays payee
    supports retry
  pair Ash as payer, Elm as payee
  start new
  states recalled, stuck, orphan
  finish paid, returned
  new -> paid: payer does pay
  paid -> recalled: payer does recall
    needs recall
  recalled -> returned: payee does return
  new -> new: payer does retry
    needs retry of payee
  new -> stuck: payer does wander
    needs recall
  orphan -> paid: payer does appear
  """

fn suites() -> List<Suite> { plan(parse(description)) }

// The lineups that get a suite, once these lines are added to the description.
fn lineups_with(lines: Str) -> List<Text> {
  plan(parse("{description}\n{lines}"))
    .map(suite => suite.lineup.map(seat => "{seat.bank} {seat.side}").join(", "))
}

fn reasons(suite: Suite) -> List<(Size, Reason)> {
  suite.omissions.map(omission => (omission.transition, omission.reason))
}

test "each bank is tested on each of its sides, and then in its pairings" {
  expect lineups_with("") == ["Ash payer", "Ash payee", "Elm payee", "Ash payer, Elm payee"]
  expect lineups_with("pair Ash as payee, Ash as payer")
    == ["Ash payer", "Ash payee", "Elm payee", "Ash payer, Elm payee", "Ash payee, Ash payer"]
}

test "a pairing that's repeated is tested once" {
  repeat = each("pair Ash as payer, Elm as payee", "pair Elm as payee, Ash as payer")
  expect lineups_with(repeat) == lineups_with("")
}

test "a need of one side holds back only the bank on that side" {
  expect suites().map(suite => suite.walks)
    == [[[0, 1, 2], [3, 0]], [[0, 1, 2]], [[3, 0]], [[3, 0]]]
}

test "tests are numbered through all the suites" {
  expect suites().map(suite => suite.first_number) == [1, 3, 4, 5]
}

test "each transition that's left out has its reason" {
  expect reasons(suites()[0]) == [(4, :dead_end), (5, :unreachable)]
  expect reasons(suites()[3])
    == [(1, :lacks("Elm", "recall")), (2, :cut_off), (4, :dead_end), (5, :unreachable)]
}
