// Small random problems whose true costs are known. Nothing here calls the package's code.
import random
import ./cut { Cut }
import ./evidence { Outcome }
import ./model { Objective, Problem }
import ./rules { Limits, Rule }

// Returns every set of this many commitments.
pub fn all_sets(size: Size) -> List<List<Bool>> {
  List.filled_by(1 << size, bits => List.filled_by(size, i => (bits >> i) & 1 == 1))
}

pub fn solved(cost: Int, constant: Int, slopes: [Int]) -> Outcome {
  :solved(cost, Cut { constant, slopes })
}

// Tiny numbers make ties, huge ones are beyond a float's precision, and mixed ones are badly
// scaled.
pub type Magnitude = tiny | ordinary | huge | mixed
pub type Goal = average | weighted | worst_case
pub type CommitmentCount = Int where 0 <= it <= 7
pub type ScenarioCount = Int where 1 <= it <= 4

pub data Shape {
  seed: u64,
  size: CommitmentCount,
  scenario_count: ScenarioCount,
  magnitude: Magnitude,
  goal: Goal,

  // Whether every cut gives the even-numbered commitments one slope.
  has_twins: Bool,
}

// A set's cost is its highest plane plus any surcharge, which no cut reveals. It fails if a wall is
// positive there, or if it's one of the holes, which come with no cut.
type Future {
  planes: List<Cut>,
  surcharges: Map<List<Bool>, Int>,
  walls: List<Cut>,
  holes: List<List<Bool>>,
}

pub type World { pub problem: Problem, pub sets: List<List<Bool>>, futures: List<Future> }

pub fn World.new(shape: Shape) -> World {
  var rng = random.new(shape.seed)
  objective: Objective = match shape.goal {
    :average => :average
    :worst_case => :worst_case
    :weighted => :weighted_average(random_weights(edit rng, shape))
  }

  upfront_costs = random_cut(edit rng, shape).slopes
  World {
    problem: Problem { upfront_costs, scenario_count: shape.scenario_count, objective },
    sets: all_sets(shape.size),
    futures: List.filled_by(shape.scenario_count, _ => random_future(edit rng, shape)),
  }
}

fn random_weights(edit rng: random.Rng, shape: Shape) -> List<u32> {
  most = if shape.magnitude is :huge { 0xffff_ffff } else { 5 }
  List.filled_by(shape.scenario_count, i => u32(rng.between(Int(i == 0), most)))
}

fn random_future(edit rng: random.Rng, shape: Shape) -> Future {
  var future = Future { planes: [], surcharges: Map(), walls: [], holes: [] }
  for _ in 0..rng.between(1, 12) { future.planes.push(random_cut(edit rng, shape)) }
  if rng.chance(0.3) { future.walls.push(random_cut(edit rng, shape)) }
  for set in all_sets(shape.size) {
    if rng.chance(0.1) { future.holes.push(set) }
    if rng.chance(0.3) {
      future.surcharges[set] = random_number(edit rng, shape.magnitude).abs()
    }
  }

  future
}

fn random_cut(edit rng: random.Rng, shape: Shape) -> Cut {
  var slopes = List.filled_by(shape.size, _ => random_number(edit rng, shape.magnitude))
  if shape.has_twins {
    for i in 0..shape.size by 2 { slopes[i] = slopes[0] }
  }

  Cut { constant: random_number(edit rng, shape.magnitude), slopes }
}

fn random_number(edit rng: random.Rng, magnitude: Magnitude) -> Int {
  limit = match magnitude {
    :tiny => 2
    :ordinary => 1000
    :huge => 1_000_000_000_000_000_000
    :mixed => 1 << rng.below(60)
  }

  rng.between(-limit, limit)
}

pub fn value_of(cut: Cut, set: [Bool]) -> i128 {
  var total = i128(cut.constant)
  for i, is_made in set {
    total += if is_made { cut.slopes[i] } else { 0 }
  }

  total
}

// An honest solver.
pub fn World.outcome(self, set: [Bool], scenario: Size) -> Outcome {
  future = @futures[scenario]
  for wall in future.walls {
    if value_of(wall, set) > 0 { return :failed(wall) }
  }

  if future.holes.has(set) { return :failed(none) }
  plane = future.planes.max_by(each => value_of(each, set)) else panic("a future has a plane")
  :solved(Int(value_of(plane, set)) + (future.surcharges.get(set) else 0), plane)
}

// Returns a set's follow-up costs, unless it fails a scenario.
pub fn World.costs(self, set: [Bool]) -> List<Int>? {
  var costs = List<Int>()
  for scenario in 0..@futures.size {
    :solved(cost, _) = @outcome(set, scenario) else return none
    costs.push(cost)
  }

  costs
}

pub fn World.total_weight(self) -> Int {
  match @problem.objective {
    :average => @futures.size
    :weighted_average(weights) => weights.sum(weight => Int(weight))
    :worst_case => 1
  }
}

pub fn World.upfront_cost(self, set: [Bool]) -> i128 {
  value_of(Cut { constant: 0, slopes: @problem.upfront_costs }, set)
}

// Returns a set's overall cost times the total weight, unless it fails a scenario.
pub fn World.true_total(self, set: [Bool]) -> i128? {
  totals = (try @costs(set)).map(cost => @upfront_cost(set) + cost)
  match @problem.objective {
    :average => totals.sum()
    :weighted_average(weights) => List.filled_by(totals.size, i => totals[i] * weights[i]).sum()
    :worst_case => totals.max()
  }
}

pub fn World.least_total(self) -> i128? { @sets.filter_map(set => @true_total(set)).min() }

// Whether a set obeys a rule, straight from the rule's words.
pub fn is_obeyed(rule: Rule, set: [Bool], upfront_costs: [Int]) -> Bool {
  match rule {
    :total(amounts, limits) =>
      is_allowed(value_of(Cut { constant: 0, slopes: amounts }, set), limits)
    :budget(most) => value_of(Cut { constant: 0, slopes: upfront_costs }, set) <= most
    :count(commitments, limits) => is_allowed(commitments.count(i => set[i]), limits)
    :needs(dependent, needed) => set[needed] or not set[dependent]
    :must_make(commitment) => set[commitment]
    :must_not_make(commitment) => not set[commitment]
  }
}

fn is_allowed(total: i128, limits: Limits) -> Bool {
  match limits {
    :at_least(least) => total >= least
    :at_most(most) => total <= most
    :exactly(wanted) => total == wanted
    :between(least, most) => least <= total <= most
  }
}

// Draws a valid rule of any kind. Its limits are at or beside the totals of real sets.
pub fn World.random_rule(self, edit rng: random.Rng, shape: Shape) -> Rule {
  var order: List<Int> = List.filled_by(shape.size, i => i)
  rng.shuffle(edit order)
  match rng.below(7) {
    0 => :budget(@random_total(edit rng, @problem.upfront_costs))
    1 if shape.size > 1 => :needs(order[0], order[1])
    2 if shape.size > 0 => if rng.chance(0.5) {
      :must_make(order[0])
    } else {
      :must_not_make(order[0])
    }
    3 | 4 => {
      listed = order[..rng.between(0, shape.size)]
      :count(listed, @random_limits(edit rng, List.filled_by(shape.size, i => Int(listed.has(i)))))
    }
    else => {
      amounts = random_cut(edit rng, shape).slopes
      :total(amounts, @random_limits(edit rng, amounts))
    }
  }
}

fn World.random_limits(self, edit rng: random.Rng, amounts: [Int]) -> Limits {
  (a, b) = (@random_total(edit rng, amounts), @random_total(edit rng, amounts))
  match rng.below(7) {
    0 | 1 => :at_least(min(a, b))
    2 | 3 => :at_most(max(a, b))
    4 => :exactly(a)
    else => :between(min(a, b), max(a, b))
  }
}

fn World.random_total(self, edit rng: random.Rng, amounts: [Int]) -> Int {
  total = Int(value_of(Cut { constant: 0, slopes: amounts }, @sets[rng.below(@sets.size)]))
  total + if rng.chance(0.2) { rng.between(-1, 1) } else { 0 }
}
