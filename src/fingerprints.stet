// Tells which scripts are the same, whatever their numbers.
import sha256
import ./plan { ScriptId, Test }
import ./references
import ./round { Round }
import ./samples { Sample }
import ./scheme { Scheme }
import ./scripts

// A digest of a script's text and its own samples, which together can be large. It leaves out the
// title, the test's number and what the test is there to cover.
pub type Fingerprint = [u8; 32]

// No description has a control character, so its own words can't be taken for either of these.
const any_number = "\u{1}"
const before_sample = "\u{2}"

// The fingerprint of each bank's script.
pub fn of_scripts(round: Round) -> Map<ScriptId, Fingerprint> {
  var found = Map<ScriptId, Fingerprint>()
  for suite in round.suites {
    for at in 0..suite.walks.size {
      // With no transition that's its own, the test has no lines on what it's there to cover.
      test = Test { ..suite.test_at(at, round.scheme, unique: Set()), name: any_number }
      proof references.are_met_on_the_way(round.scheme, test.steps)
      messages = samples.for_test(round.scheme, test)
      for seat in suite.lineup {
        script = ScriptId { test: suite.test_name(at), seat }
        found[script] = of_script(round.scheme, test, messages, seat.side)
      }
    }
  }

  found
}

fn of_script(scheme: Scheme, test: Test, messages: [Sample?], side: Str) -> Fingerprint {
  var hash = sha256.Sha256.new()
  hash.add(scripts.below_title(scheme, test, messages, side))
  for at, instruction in scripts.instructions(test.steps, side) {
    if scripts.named_sample(instruction, messages[at]) is some(sample) {
      hash.add(before_sample)
      hash.add(sample.contents)
    }
  }

  hash.digest()
}
