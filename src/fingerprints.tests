import ./scheme { Seat }

const description = """
  title Small payment
  sides payer, hub, payee
  features recall
  bank Ash plays payer
  bank Elm plays payee
  start new
  states sent, passed
  finish paid
  message pay
    | $\{id} of $\{payment}, unlike T001
  message advice
    | for $\{to}
  message status
    | $\{id of pay} is done
  new -> sent: payer sends pay to hub
    check payer: it's reserved
  sent -> passed: hub sends advice to payee
    check hub: it's logged
  passed -> paid: hub sends status to payer
  """

const of_ash = ScriptId { test: "T001", seat: Seat { bank: "Ash", side: "payer" } }

fn fingerprints_of(text: Str) -> Map<ScriptId, Fingerprint> { of_scripts(Round(text)) }

// Whether Ash's one script is still issued, under any number, after this edit.
fn survives(before: Str, after: Str) -> Bool {
  expect description.contains(before)
  issued = fingerprints_of(description).get(of_ash)
  fingerprints_of(description.replace(before, after)).any((_, found) => issued == found)
}

test "a script is the same whatever its title, number and purpose" {
  expect survives("Small payment", "Second round")
  expect survives("bank Ash", "bank Oak plays payer\nbank Ash")
  expect survives("sent -> passed:", "sent -> paid: hub does a refusal\nsent -> passed:")
}

test "a script is the same whatever its bank isn't shown" {
  expect survives("it's logged", "it's logged twice")
  expect survives("| for", "| to")
  expect survives("passed", "forwarded")
  expect survives("it's reserved", "it's reserved\n  needs recall of hub")
}

test "a script differs if any of its own text or samples does" {
  (before, after) = each(
    ("it's reserved", "it's debited"),
    ("unlike T001", "unlike T002"),
    ("is done", "is done "),
    ("advice to payee", "advice to payee, dropped"),
    ("advice", "notice"),
    ("paid", "settled"),
    ("Ash", "Oak"),
    ("payer, hub, payee", "payer, payee, hub"),
  )
  expect not survives(before, after)
}

test "a line that moves from one sample to the next is a change" {
  first = description.replace("unlike T001", "unlike T001\n| moved")
  second = description.replace("message status", "message status\n| moved")
  expect fingerprints_of(first).get(of_ash) != fingerprints_of(second).get(of_ash)
}

test "a paired script isn't the one that's played with the simulator" {
  found = fingerprints_of("{description}\npair Elm as payee, Ash as payer")
  expect found.size == 4 and Set.of(found.values()).size == 4
}
