// Keeps the open sets in order of their estimates, from one proposal to the next.
//
// A solver that has little to say settles about one set with each answer. A search from scratch has
// to get past all of those again, thousands of times over. But a report or a rule never lowers an
// estimate or lets a set back in, so a floor that was found for a region stays true, and only the
// lowest region needs another look.
//
// The floors are cruder than the search's, and with strong cuts they may never single out a set. So
// the frontier only takes as many steps as it has earned, and leaves the rest to the search.
part lemmas/frontier

import ./linear { Choice, Linear, choice_of, clears, is_inside, is_within }
import ./model { Model, best_case_never_falls }
import ./pruning
import ./rules { NamedRule, obeys, walls_of }
import ./search { Candidate, is_wanted }

// Searching from scratch is quick enough until this many sets have been settled.
const warm_up = 32

// A step is to make a lot, or to take another look at one. The first sets to be settled each earn a
// fixed amount of work, which is counted in the slopes that a step looks at, plus its overhead.
const trial_sets = 1024
const trial_work = 1 << 16
const step_overhead = 256

// Beyond that, a settled set earns one step, and many more if it's a hit, which is the set that the
// frontier had singled out. So reports that don't follow the proposals cost little.
const steps_per_hit = 64

// A region, in which no open set has an estimate below the floor.
data Lot { region: List<Choice>, floor: i128, undecided: Int }

fn Lot.new(take region: List<Choice>, floor: i128) -> Lot {
  undecided = region.count(choice => choice is :undecided)
  Lot { region, floor, undecided }
}

// Of lots that tie, the smallest is the nearest to giving a set.
fn is_lower(a: Lot, b: Lot) -> Bool {
  a.floor < b.floor or (a.floor == b.floor and a.undecided < b.undecided)
}

fn Lot.only_set(self) -> List<Bool>? {
  claim if result is some(only) {
    only.size == @region.size and every set: List<Bool> {
      if is_inside(set, @region) { set == only }
    }
  }

  if @region.has(:undecided) { return none }
  @region.map(choice => choice is :yes)
}

pub type Frontier {
  lots: Heap<Lot>,

  // The sets that have failed or been fully evaluated. The model knows them too, but it keeps its
  // failures by scenario. Asking it whether a set had failed before, or how many have, would make
  // each report of a failure take a pass over all the scenarios.
  settled: Set<List<Bool>> = Set(),
  steps_left: Int = 0,
  hits: Int = 0,
}
  claim is_heap(@lots.items(), is_lower)

// The lots only save time, so they don't tell two planners apart.
pub Frontier is Equal {
  fn equals(self, other: Frontier) -> Bool { @settled == other.settled }
}

pub fn Frontier.new(model: Model) -> Frontier {
  claim every kept: List<NamedRule> { result.covers(model, kept) }

  everything = List.filled(model.size(), Choice.undecided)
  var lots = Heap<Lot>()
  lots.push(lot_under(underestimate_in(model, everything), everything), is_lower)
  Frontier { lots }
}

// Starts again, as it must after a new price, with the steps to get past the settled sets.
pub fn Frontier.restart(edit self, model: Model) {
  claim every kept: List<NamedRule> { @covers(model, kept) }

  @lots = Frontier.new(model).lots
  @steps_left = max(@steps_left, steps_per_hit * @hits)
}

// Returns the open set with the least estimate, unless there's none below the ceiling. It only
// searches if the lowest lot doesn't settle that.
pub fn Frontier.most_promising(
  self,
  model: Model,
  kept: [NamedRule],
  ceiling: i128?,
) -> Candidate? {
  proved require @covers(model, kept)
  claim if result is some(found) {
    is_wanted(model, [], found.set, ceiling)
      and obeys(found.set, kept)
      and found.score == model.least_score(found.set)
  }

  claim every set: List<Bool> {
    if is_wanted(model, [], set, ceiling) and obeys(set, kept) {
      result is some(found) and found.score <= model.least_score(set)
    }
  }

  walls = walls_of(kept)

  // No lot is lower than the first, so no open set's estimate is below its floor.
  proof heap_root_is_minimum(@lots.items(), is_lower)
  lowest = try @lots.peek()
  if ceiling is some(limit) and lowest.floor >= limit { return none }
  if lowest.only_set() is some(set) and open_estimate(set, model, walls) == lowest.floor {
    return Candidate { set, score: lowest.floor }
  }

  search.most_promising(model, walls, ceiling)
}

// Notes that a set has failed or been fully evaluated, and looks for the next proposal.
pub fn Frontier.move_past(edit self, set: [Bool], model: Model, kept: [NamedRule], ceiling: i128?) {
  proved require @covers(model, kept)
  claim @covers(model, kept)

  if @settled.has(set) { return }
  @settled.add(set)
  @earn_steps(set, model, kept)
  if @settled.size >= warm_up { @advance(model, kept, ceiling) }
}

// Works on the lowest lot until it settles what to propose, or the steps run out.
fn Frontier.advance(edit self, model: Model, kept: [NamedRule], ceiling: i128?) {
  proved require @covers(model, kept)
  claim @covers(model, kept)

  walls = walls_of(kept)
  while @steps_left > 0 and @lots.peek() is some(lowest) {
    decreases @steps_left

    if ceiling is some(limit) and lowest.floor >= limit { return }
    successors = lowest.successors(model, walls) else return
    @steps_left -= 1 + successors.size
    @replace_lowest(successors)
  }
}

fn Frontier.earn_steps(edit self, set: [Bool], model: Model, kept: [NamedRule]) {
  @steps_left += 1
  if @lots.peek() is some(lowest) and lowest.only_set() == set {
    @hits += 1
    @steps_left += steps_per_hit + set.size
  }

  if @settled.size <= trial_sets {
    functions = kept.size + model.scenarios.sum(known => known.cuts.size + known.failure_cuts.size)
    @steps_left += trial_work / (step_overhead + functions * set.size)
  }
}

fn Frontier.replace_lowest(edit self, successors: [Lot]) {
  require @lots.size > 0
  claim @steps_left == old @steps_left
  claim every lot in successors { @lots.items().has(lot) }
  claim every lot in (old @lots).items() { lot == (old @lots).items()[0] or @lots.items().has(lot) }

  @lots.pop(is_lower)
  for lot in successors { @lots.push(lot, is_lower) }
}

// Returns lots that hold this one's open sets, and are higher or smaller. Returns none if it's one
// open set, whose estimate is the floor.
fn Lot.successors(self, model: Model, walls: [Linear]) -> List<Lot>? {
  require @region.size == model.size()
  claim if result is some(lots) {
    every set: List<Bool> {
      if is_inside(set, @region) and is_wanted(model, walls, set, none) { holds(lots, set, model) }
    }
  }

  if @only_set() is some(set) {
    estimate = open_estimate(set, model, walls) else return some([])
    return if estimate == @floor { none } else { some([Lot { ..self, floor: estimate }]) }
  }

  var region = copy @region
  if not narrow(edit region, model, walls) { return some([]) }
  linear = underestimate_in(model, region)
  whole = lot_under(linear, region)
  if whole.floor > @floor { some([whole]) } else { split(region, linear) }
}

// Divides a region into the set at which a function is least, and a lot for each choice that
// another set could be the first to make differently. With the steepest choices first, the lots
// that are low enough to come up again are small.
fn split(take region: List<Choice>, linear: Linear) -> List<Lot> {
  require region.size == linear.slopes.size
  claim every set: List<Bool> {
    if is_inside(set, old region) {
      any lot in result {
        is_inside(set, lot.region) and lot.floor <= linear.value(set)
      }
    }
  }

  var lots = List<Lot>()
  for i in List.filled_by(region.size, i => i).sorted_by(i => -linear.slopes[i].abs()) {
    invariant every set: List<Bool> {
      if is_inside(set, old region) and not is_inside(set, region) {
        any lot in lots {
          is_inside(set, lot.region) and lot.floor <= linear.value(set)
        }
      }
    }

    if region[i] is not :undecided { continue }
    is_made = linear.slopes[i] < 0
    var other = copy region
    (region[i], other[i]) = (choice_of(is_made), choice_of(not is_made))
    lots.push(lot_under(linear, other))
  }

  lots + [lot_under(linear, region)]
}

fn lot_under(function: Linear, take region: List<Choice>) -> Lot {
  require region.size == function.slopes.size
  claim result.region == old region
  claim every set: List<Bool> {
    if is_inside(set, result.region) { result.floor <= function.value(set) }
  }

  floor = function.least_in(region)
  Lot.new(region, floor)
}

// Returns a set's estimate, unless it's settled or beyond a wall.
fn open_estimate(set: [Bool], model: Model, walls: [Linear]) -> i128? {
  require set.size == model.size()
  claim (result is not none) == is_wanted(model, walls, set, none)
  claim if result is some(estimate) { estimate == model.least_score(set) }

  if is_within(set, walls) and model.is_open(set) { model.estimate(set) } else { none }
}

// Shrinks a region by each wall and each failure's cut. Returns false if one leaves it no set.
fn narrow(edit region: [Choice], model: Model, walls: [Linear]) -> Bool {
  claim every set: List<Bool> {
    if is_inside(set, old region) and is_wanted(model, walls, set, none) {
      result and is_inside(set, region)
    }
  }

  if not narrow_by_each(edit region, walls) { return false }
  for known in model.scenarios {
    invariant every set: List<Bool> {
      if is_inside(set, old region) and is_wanted(model, walls, set, none) {
        is_inside(set, region)
      }
    }

    if not narrow_by_each(edit region, known.failure_cuts) { return false }
  }

  true
}

fn narrow_by_each(edit region: [Choice], walls: [Linear]) -> Bool {
  claim every set: List<Bool> {
    if is_inside(set, old region) and clears(set, walls) { result and is_inside(set, region) }
  }

  for wall in walls {
    invariant every set: List<Bool> {
      if is_inside(set, old region) and clears(set, walls) { is_inside(set, region) }
    }

    if not pruning.narrow(edit region, wall) { return false }
  }

  true
}

// Combines the cut from each scenario whose least value in a region is highest.
fn underestimate_in(model: Model, region: [Choice]) -> Linear {
  claim result.slopes.size == model.size()
  claim every set: List<Bool> { result.value(set) <= model.least_score(set) }

  cuts: List<Size> = model.scenarios.map(known => {
    known.cuts.find_max_by(cut => cut.least_in(region)) else panic("a scenario has a cut")
  })

  leasts = List.filled_by(cuts.size, at => model.scenarios[at].cuts[cuts[at]].least_in(region))
  model.underestimate(cuts, leasts.find_max_by(least => least) else panic("there's a scenario"))
}

// The terms that claims use.

// Whether each open set that obeys the rules is in a lot whose floor isn't above its estimate.
pub spec fn Frontier.covers(self, model: Model, kept: [NamedRule]) -> Bool {
  opaque
  every set: List<Bool> {
    if model.is_unsettled(set) and obeys(set, kept) { holds(@lots.items(), set, model) }
  }
}

spec fn holds(lots: [Lot], set: [Bool], model: Model) -> Bool {
  any lot in lots {
    is_inside(set, lot.region) and lot.floor <= model.least_score(set)
  }
}
