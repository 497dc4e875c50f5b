// Lays out the files of a run. Each player's folder has all that it needs, and can be sent as it
// is.
import ./plan { Suite, Test }
import ./report
import ./scheme { Scheme }
import ./scripts

// Passes `save` each file's path and text, one at a time, since together they can be large.
pub fn each_file<E>(scheme: Scheme, suites: [Suite], save: fn(Str, Str) fails E) {
  save("coverage.txt", report.coverage(scheme, suites))
  for suite in suites {
    suite.each_test(scheme, test => {
      for side in scheme.sides {
        script = scripts.write(scheme.title, scheme.sides, test, side)
        save("{folder_of(test, side)}/{test.name}-{side}.txt", script)
      }
    })
  }
}

fn folder_of(test: Test, side: Str) -> Text {
  if test.bank(side) is some(bank) { "banks/{bank}" } else { "simulator" }
}
