// A description, with the tests that are planned from it.
import ./parse
import ./plan { Suite }
import ./references
import ./scheme { Scheme }

// Only `Round.new` can make one, so whatever is given one can rely on these claims.
pub type Round {
  pub readonly description: Text,
  pub readonly scheme: Scheme,
  pub readonly suites: List<Suite>,
}
  claim references.are_all_met(@scheme)
  claim every suite in @suites { plan.is_sound(@scheme, suite) }

pub fn Round.new(take description: Text) -> Round {
  claim if succeeds { result.suites == plan.plan(result.scheme) }

  scheme = parse.parse(description)
  suites = plan.plan(scheme)
  Round { description, scheme, suites }
}
