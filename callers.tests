// What the tests that use a planner as a caller would have in common. This is apart from
// helpers.tests, which says what's true without calling the package's code.
import ./recourse { Planner, Recommendation }

pub fn recommended(planner: Planner) -> Recommendation {
  planner.propose().best else panic("nothing is recommended")
}

// What a solver has been asked.
pub type Questions { asked: Set<(List<Bool>, Size)> = Set() }

pub fn Questions.new() -> Questions { Questions {} }

// Notes a question, and fails the test if it was asked before.
pub fn Questions.expect_new(edit self, set: [Bool], scenario: Size) {
  expect not @asked.has((set, scenario))
  @asked.add((set, scenario))
}
