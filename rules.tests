import random
import ./helpers { Shape, World, all_sets, is_obeyed }

const fees = Linear.total_of([100, 150, 260])

fn allowed_count(rule: Rule) -> Int {
  walls = rule.walls(fees)
  all_sets(3).count(set => is_within(set, walls))
}

test allowed_count {
  :budget(250)                       => 4
  :budget(249)                       => 3
  :budget(-1)                        => 0
  :count([2, 0], :exactly(1))        => 4
  :count([0, 1], :at_least(3))       => 0
  :count([], :at_most(0))            => 8
  :needs(1, 2)                       => 6
  :must_make(0)                      => 4
  :total([1, -1, 0], :between(0, 0)) => 4
}

expect allowed_count(:total([1, 1], :at_most(1))) fails :wrong_number_of_amounts
expect allowed_count(:total([1, 1, 1, 1], :at_most(1))) fails :wrong_number_of_amounts
expect allowed_count(:total([1, 1, 1], :between(2, 1))) fails :least_exceeds_most
expect allowed_count(:count([0], :between(1, 0))) fails :least_exceeds_most
expect allowed_count(:count([0, 1, 0], :at_most(1))) fails :repeated_commitment(0)
expect allowed_count(:needs(1, 1)) fails :repeated_commitment(1)

test "a rule can only name a commitment that exists" {
  missing = each(-1, 3, Int.min_value(), Int.max_value())
  rule = each(
    Rule.count([0, missing], :at_most(1)),
    Rule.needs(0, missing),
    Rule.needs(missing, 0),
    Rule.needs(missing, missing),
    Rule.must_make(missing),
    Rule.must_not_make(missing),
  )

  expect rule.walls(fees) fails :no_such_commitment(named) and named == missing
}

test "a set is within a rule's walls exactly if it obeys the rule" (shape: Shape) {
  world = World.new(shape)
  upfront = Linear.total_of(world.problem.upfront_costs)
  var rng = random.new(shape.seed)
  for _ in 0..10 {
    rule = world.random_rule(edit rng, shape)
    walls = rule.walls(upfront)
    for set in world.sets {
      expect is_within(set, walls) == is_obeyed(rule, set, world.problem.upfront_costs)
    }
  }
}

test "a repriced rule's walls go by the new upfront costs, whatever the old were" (shape: Shape) {
  world = World.new(shape)
  earlier = Linear.total_of(List.filled(shape.size, 1000))
  upfront = Linear.total_of(world.problem.upfront_costs)
  var rng = random.new(shape.seed)
  for _ in 0..10 {
    rule = world.random_rule(edit rng, shape)
    named = NamedRule { name: "x", rule, walls: rule.walls(earlier) }.repriced(upfront)
    for set in world.sets {
      expect is_within(set, named.walls) == is_obeyed(rule, set, world.problem.upfront_costs)
    }
  }
}

test "totals are exact at the ends of an Int's range" {
  ends = [Int.min_value(), -1, Int.max_value()]
  limit = each(ends)
  limits = each(Limits.at_least(limit), Limits.at_most(limit), Limits.exactly(limit))
  rule = Rule.total([each(ends), each(ends), each(ends)], limits)
  for set in all_sets(3) {
    expect is_within(set, rule.walls(fees)) == is_obeyed(rule, set, [])
  }
}
