// Compares a way of finding the next proposal with trying every set.
import random
import ./helpers { Shape, World, is_obeyed }
import ./model { Model }
import ./rules { NamedRule }
import ./search { Candidate }

// A random problem, with the reports and rules that it has had so far.
pub type Trial {
  shape: Shape,
  world: World,
  pub readonly model: Model,
  pub readonly rules: List<NamedRule> = [],

  // The sets that obey the rules, going by the rules' own words.
  allowed: List<List<Bool>>,
}

pub fn Trial.new(shape: Shape) -> Trial {
  world = World.new(shape)
  Trial { shape, model: Model.new(world.problem), allowed: world.sets, world }
}

pub fn Trial.add_random_rule(edit self, edit rng: random.Rng) {
  rule = @world.random_rule(edit rng, @shape)
  @rules.push(NamedRule { name: "{@rules.size}", rule, walls: rule.walls(@model.upfront) })
  @allowed.retain(set => is_obeyed(rule, set, @world.problem.upfront_costs))
}

// Checks a function that should find the open set with the least estimate below a ceiling, and
// returns the set that it finds with no ceiling.
pub fn Trial.expect_least(self, find_below: fn(i128?) -> Candidate?) -> List<Bool>? {
  least = @allowed.filter(set => @model.is_open(set)).map(set => @model.estimate(set)).min()
  best = find_below(none)
  expect best?.score == least

  found = try best
  expect @allowed.has(found.set) and @model.is_open(found.set)
  expect found.score == @model.estimate(found.set)
  expect find_below(found.score) is none
  expect find_below(found.score + 1)?.score == least
  found.set
}

pub fn Trial.report_in_full(edit self, set: [Bool]) {
  for scenario in 0..@shape.scenario_count {
    @model.record(set, scenario, @world.outcome(set, scenario))
  }
}
