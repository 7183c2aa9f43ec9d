// The rules that a caller sets on the commitments. Each is kept as one or two walls, which are
// linear functions that are positive only for the sets that break it.
import ./linear { Linear, chosen_total, clears, is_within }

// The totals that a rule allows. Each limit is inclusive.
pub type Limits = at_least(Int) | at_most(Int) | exactly(Int) | between(Int, Int)

// A rule names a commitment by its position, counting from 0.
pub type Rule =
  // An amount for each commitment, and limits on the total of those that are made.
  | total(List<Int>, Limits)
  // The most that the upfront costs may add up to.
  | budget(Int)
  // Some commitments, and limits on how many of them are made.
  | count(List<Int>, Limits)
  // The first commitment may only be made if the second is.
  | needs(Int, Int)
  | must_make(Int)
  | must_not_make(Int)

pub type InvalidRule =
  | name_taken
  | wrong_number_of_amounts
  | least_exceeds_most
  | no_such_commitment(Int)
  | repeated_commitment(Int)

InvalidRule is Shown {
  fn text(self) -> Text {
    match self {
      :name_taken => "another rule has that name"
      :wrong_number_of_amounts => "the rule needs one amount for each commitment"
      :least_exceeds_most => "the rule's least total exceeds its most"
      :no_such_commitment(commitment) => "there's no commitment {commitment}"
      :repeated_commitment(commitment) => "the rule names commitment {commitment} twice"
    }
  }
}

// A rule as it was given, and its walls at today's prices.
pub data NamedRule { name: Text, rule: Rule, walls: List<Linear> }

// Returns the same rules, with their walls at other upfront costs.
pub fn repriced(rules: [NamedRule], upfront: Linear) -> List<NamedRule> {
  claim result.size == rules.size and are_kept_in(rules, result)
  claim every earlier: Linear {
    if earlier.slopes.size == upfront.slopes.size and are_priced_at(rules, earlier) {
      are_priced_at(result, upfront)
    }
  }

  rules.map(rule => rule.repriced(upfront))
}

fn NamedRule.repriced(self, upfront: Linear) -> NamedRule {
  if @rule is not :budget(_) { return self }
  walls = @rule.walls(upfront) catch _ { panic("any budget is valid") }
  NamedRule { ..self, walls }
}

// Returns the walls that stand for a rule, in a problem that has these upfront costs.
internal fn Rule.walls(self, upfront: Linear) -> List<Linear> fails InvalidRule {
  claim succeeds == @is_valid(upfront.slopes.size)
  claim if succeeds {
    every set: List<Bool> {
      if set.size == upfront.slopes.size { clears(set, result) == @allows(set, upfront) }
    }
  }

  size = upfront.slopes.size
  match self {
    :total(amounts, limits) => {
      if amounts.size != size { fail :wrong_number_of_amounts }
      limits.walls(Linear.total_of(amounts))
    }
    :budget(most) => Limits.at_most(most).walls(upfront)
    :count(commitments, limits) => limits.walls(count_of(commitments, size))
    :needs(dependent, needed) => {
      if dependent == needed and 0 <= needed < size { fail :repeated_commitment(needed) }
      var excess = count_of([dependent], size)
      excess.add_scaled(count_of([needed], size), -1)
      [excess]
    }
    :must_make(commitment) => Limits.at_least(1).walls(count_of([commitment], size))
    :must_not_make(commitment) => Limits.at_most(0).walls(count_of([commitment], size))
  }
}

// Returns the function that says how many of some commitments a set makes.
fn count_of(commitments: [Int], size: Size) -> Linear fails InvalidRule {
  claim succeeds == are_distinct_commitments(commitments, size)
  claim if succeeds {
    result.slopes.size == size
      and every set: List<Bool> { result.value(set) == made_count(commitments, set) }
  }

  var amounts = List.filled(size, 0)
  for commitment in commitments {
    if not (0 <= commitment < size) { fail :no_such_commitment(commitment) }
    if amounts[commitment] != 0 { fail :repeated_commitment(commitment) }
    amounts[commitment] = 1
  }

  Linear.total_of(amounts)
}

fn Limits.walls(self, total: Linear) -> List<Linear> fails InvalidRule {
  claim succeeds == @are_valid()
  claim if succeeds {
    every set: List<Bool> { clears(set, result) == @allow(total.value(set)) }
  }

  (least, most): (Int?, Int?) = match self {
    :at_least(limit) => (limit, none)
    :at_most(limit) => (none, limit)
    :exactly(limit) => (limit, limit)
    :between(low, high) => (low, high)
  }

  if least is some(low) and most is some(high) and low > high { fail :least_exceeds_most }
  var walls = List<Linear>()
  if least is some(limit) { walls.push(total.shortfall_from(limit)) }
  if most is some(limit) { walls.push(total.excess_over(limit)) }
  for edit wall in walls { wall.tighten() }
  walls
}

// Returns the names of the rules that a set breaks, in their order.
pub fn broken_by(set: [Bool], rules: [NamedRule]) -> List<Text> {
  claim result == rules.filter(rule => not clears(set, rule.walls)).map(rule => rule.name)

  rules.filter(rule => not is_within(set, rule.walls)).map(rule => rule.name)
}

pub fn is_allowed(set: [Bool], rules: [NamedRule]) -> Bool {
  claim result == obeys(set, rules)

  rules.all(rule => is_within(set, rule.walls))
}

pub fn walls_of(rules: [NamedRule]) -> List<Linear> {
  claim every set: List<Bool> { clears(set, result) == obeys(set, rules) }

  var walls = List<Linear>()
  for rule in rules { walls.extend(rule.walls) }
  walls
}

// The terms that claims use.

pub spec fn obeys(set: [Bool], rules: [NamedRule]) -> Bool {
  every rule in rules { clears(set, rule.walls) }
}

// Whether a set obeys the rules by their own words, if the upfront costs are these.
pub spec fn obeys_at(set: [Bool], rules: [NamedRule], upfront: Linear) -> Bool {
  every named in rules { named.rule.allows(set, upfront) }
}

// Whether each rule's walls stand for its words, at these upfront costs.
pub spec fn are_priced_at(rules: [NamedRule], upfront: Linear) -> Bool {
  opaque
  every named in rules {
    every set: List<Bool> {
      if set.size == upfront.slopes.size {
        clears(set, named.walls) == named.rule.allows(set, upfront)
      }
    }
  }
}

// Whether the later rules begin with the earlier ones, going by their names and words.
pub spec fn are_kept_in(earlier: [NamedRule], later: [NamedRule]) -> Bool {
  earlier.size <= later.size
    and every i, named in earlier { later[i].name == named.name and later[i].rule == named.rule }
}

// What each kind of rule means, in its own terms.
internal spec fn Rule.allows(self, set: [Bool], upfront: Linear) -> Bool {
  match self {
    :total(amounts, limits) => limits.allow(chosen_total(amounts, set, amounts.size))
    :budget(most) => upfront.value(set) <= most
    :count(commitments, limits) => limits.allow(made_count(commitments, set))
    :needs(dependent, needed) => makes(set, needed) or not makes(set, dependent)
    :must_make(commitment) => makes(set, commitment)
    :must_not_make(commitment) => not makes(set, commitment)
  }
}

internal spec fn Rule.is_valid(self, size: Int) -> Bool {
  match self {
    :total(amounts, limits) => amounts.size == size and limits.are_valid()
    :budget(_) => true
    :count(commitments, limits) =>
      are_distinct_commitments(commitments, size) and limits.are_valid()
    :needs(dependent, needed) =>
      0 <= dependent < size and 0 <= needed < size and dependent != needed
    :must_make(commitment) | :must_not_make(commitment) => 0 <= commitment < size
  }
}

spec fn Limits.allow(self, total: Int) -> Bool {
  match self {
    :at_least(least) => total >= least
    :at_most(most) => total <= most
    :exactly(wanted) => total == wanted
    :between(least, most) => least <= total <= most
  }
}

spec fn Limits.are_valid(self) -> Bool {
  if self is :between(least, most) { least <= most } else { true }
}

spec fn makes(set: [Bool], commitment: Int) -> Bool {
  0 <= commitment < set.size and set[commitment]
}

spec fn made_count(commitments: [Int], set: [Bool]) -> Int {
  commitments.count(commitment => makes(set, commitment))
}

spec fn are_distinct_commitments(commitments: [Int], size: Int) -> Bool {
  every j, commitment in commitments {
    0 <= commitment < size and every i in 0..j { commitments[i] != commitment }
  }
}
