// Finds a problem's measures, which are the totals that a search may do well to split on. Each is a
// whole number for every set. They only affect the search's speed.
//
// A commitment's load is what the cuts weigh it by, such as a truck's tons. If trucks carry
// multiples of 10 tons at one fee a ton, and the relaxation wants 2,005 tons, deciding a truck only
// moves the odd 5 to another. Splitting into at most 200 tens and at least 201 takes one step. The
// same goes for the count of some trucks that are alike, if the relaxation wants 60.5 of them.
import math
import random
import ./linear { Choice, Linear, are_twins_in, gcd }
import ./model { Model }
import ./relaxation { Plane }

// With amounts above this, the floats can't tell whether a total is whole.
const max_amount = 100_000

// This many commitments that are alike have too many arrangements to try.
const crowd_size = 8

// If fewer than this have the same load, deciding them one by one is quicker than counting them.
const least_with_a_load = 4

// A step is guessed from this many samples, each of this many differences between amounts. It's
// only used if more than this share of the amounts fit it, beyond those that would by chance.
const step_samples = 32
const differences_per_sample = 4
const least_fit = 0.4

// An offer is a load and a fee that some commitment has. With more different loads than this, and
// more offers for each, some set is close to any point, and splits only slow the search for it.
const many_loads = 16
const many_offers_per_load = 8

// The fees say little more than the score, unless offers often repeat and a load mostly has one
// fee.
const few_offers_per_commitment = 0.75
const few_offers_per_load = 1.5

// What a measure adds up. The top of advisor.stet says which kind wins.
pub type Kind =
  // The loads in whole steps, or the count of all the commitments along with those. Trucks of 23,
  // 33 and 43 tons can carry almost any total, but few once their count and their tens are whole.
  | coarse
  // The loads themselves, or the count of all the commitments if the loads have no steps.
  | medium
  // The fees.
  | fine
  // The count of the commitments that have one load, such as the trucks of 35 tons.
  | same_load
  // The count of at least crowd_size commitments that are alike in some way.
  | crowd
  // The count of fewer than that, or of all the commitments.
  | group

// A measure lists its terms instead of being a Linear, since there may be thousands of small
// counts.
pub data Measure { kind: Kind, terms: List<Term> }
pub data Term { commitment: Size, amount: Int }

fn Measure.count(kind: Kind, members: [Size]) -> Measure {
  Measure { kind, terms: members.map(commitment => Term { commitment, amount: 1 }) }
}

// Returns the measure as a function of this many commitments.
pub fn Measure.total(self, size: Size) -> Linear {
  var amounts = List.filled(size, 0)
  for term in @terms { amounts[term.commitment] = term.amount }
  Linear.total_of(amounts)
}

pub fn Measure.at(self, point: [F64]) -> F64 {
  math.sum_of(@terms, term => F64(term.amount) * point[term.commitment])
}

// Returns what sketch.plane_in would for the total, without making that at each step of a search.
pub fn Measure.plane_in(self, region: [Choice]) -> Plane {
  var constant = 0, slopes = List.filled(region.size, 0.0)
  for term in @terms {
    match region[term.commitment] {
      :no => {}
      :yes => constant += term.amount
      :undecided => slopes[term.commitment] = F64(term.amount)
    }
  }

  Plane { constant: F64(constant), slopes }
}

// Returns the coarse, medium and fine measures, and then the count of each common load.
pub fn measures_of(model: Model) -> List<Measure> {
  totals: List<Measure> = match loads_of(model) {
    some(loads) => totals_for(loads, model.upfront)
    none => [Measure.count(:medium, all_of(model.size()))]
  }

  totals + same_loads(model).map(members => Measure.count(:same_load, members))
}

fn all_of(size: Size) -> List<Size> { List.filled_by(size, i => i) }

fn totals_for(loads: [i128], fees: Linear) -> List<Measure> {
  steps = in_steps(loads)
  var measures: List<Measure> = [
    Measure.count(if steps is none { :medium } else { :coarse }, all_of(loads.size)),
  ]
  if steps is some(amounts) { add_total(edit measures, :coarse, amounts) }

  load_count = Set.of(loads).size
  offers = Set.of(List.filled_by(loads.size, i => (loads[i], fees.slopes[i]))).size
  if load_count > many_loads and offers > many_offers_per_load * load_count { return measures }
  add_total(edit measures, :medium, loads)

  is_price_list = F64(offers) <= few_offers_per_commitment * F64(loads.size)
    and F64(offers) < few_offers_per_load * F64(load_count)
  if is_price_list and direction_of(fees) is some(amounts) {
    // The fees are counted in steps, since a new price may leave them no common divisor.
    add_total(edit measures, :fine, in_steps(amounts) else amounts)
  }

  measures
}

// Adds a measure that has an amount for each commitment, unless it's too large or is already there.
fn add_total(edit measures: List<Measure>, kind: Kind, amounts: [i128]) {
  if amounts.any(amount => amount.abs() > max_amount) { return }
  terms = List.filled_by(amounts.size, i => Term { commitment: i, amount: Int(amounts[i]) })
  if measures.all(other => other.terms != terms) { measures.push(Measure { kind, terms }) }
}

// Returns each commitment's load, if the cuts all agree on that. Making several totals whole at
// once would be a harder puzzle than the one that the search began with.
pub fn loads_of(model: Model) -> List<i128>? {
  var loads: List<i128>? = none
  for known in model.scenarios {
    for cuts in [known.cuts[..], known.failure_cuts[..]] {
      for cut in cuts {
        direction = direction_of(cut) else continue
        if loads is some(other) and other != direction { return none }
        loads = direction
      }
    }
  }

  loads
}

// Returns the smallest whole amounts that are in proportion to the slopes, unless those are all 0.
fn direction_of(function: Linear) -> List<i128>? {
  sign = (try function.slopes.first_where(slope => slope != 0)).sign()
  step = function.step_in(List.filled(function.slopes.size, Choice.undecided))
  function.slopes.map(slope => slope / step * sign)
}

// If most amounts are a whole number of steps apart, returns each one's nearest number of steps. So
// trucks of 23, 33, 43 and 44 tons count as 2, 3, 4 and 4. The step is guessed from small samples,
// so that a few odd amounts don't hide it.
fn in_steps(amounts: [i128]) -> List<i128>? {
  var rng = random.new(0), found: List<i128>? = none, best_fit = least_fit
  for _ in 0..step_samples {
    first = amounts[rng.below(amounts.size)]
    var step = i128(0)
    for _ in 0..differences_per_sample {
      step = gcd(step, amounts[rng.below(amounts.size)] - first)
    }

    if step < 2 { continue }

    fitting = amounts.count(amount => (amount - first) % step == 0)
    fit = F64(fitting) / F64(amounts.size) - 1.0 / F64(step)
    if fit <= best_fit { continue }

    offset = first.floor_mod(step) - step / 2
    found = amounts.map(amount => (amount - offset).floor_div(step))
    best_fit = fit
  }

  found
}

// Returns the commitments that have each common load, unless they all have the same. The cuts
// needn't agree here: two loads count as the same if their slopes add up alike over all the cuts.
fn same_loads(model: Model) -> List<List<Size>> {
  var sums = List.filled(model.size(), i128(0))
  for known in model.scenarios {
    for cuts in [known.cuts[..], known.failure_cuts[..]] {
      for cut in cuts {
        for i, slope in cut.slopes { sums[i] += slope }
      }
    }
  }

  var by_sum = Map<i128, List<Size>>()
  for i, sum in sums { by_sum.get_or_insert(sum, []).push(i) }
  by_sum.values().filter(members => least_with_a_load <= members.size < model.size())
}

// Returns the groups and the crowds, or nothing if there are no walls. Walls tell apart commitments
// that cost the same, so the search can't treat those as twins, and counts them instead.
//
// The first is all the commitments. Then come those that are alike in the walls, in the cuts, in
// their upfront costs, or in both of the last two.
pub fn groups_of(model: Model, walls: [Linear]) -> List<Measure> {
  if walls.is_empty() { return [] }
  size = model.size()
  alike = classes(size, (a, b) => are_twins_in(walls, a, b))
    + classes(size, (a, b) => model.scenarios.all(known => known.are_twins(a, b)))
    + classes(size, (a, b) => model.upfront.slopes[a] == model.upfront.slopes[b])
  twins = classes(size, (a, b) => model.are_twins(a, b))

  var groups: List<Measure> = [Measure.count(:group, all_of(size))]
  for members in alike.filter(class => class.size < size) + twins {
    kind: Kind = if members.size >= crowd_size { :crowd } else { :group }
    if members.size > 1 { groups.push_unique(Measure.count(kind, members)) }
  }

  groups
}

fn classes(size: Size, are_alike: fn(Size, Size) -> Bool) -> List<List<Size>> {
  var found = List<List<Size>>()
  for i in 0..size {
    if found.find_where(class => are_alike(class[0], i)) is some(at) {
      found[at].push(i)
    } else {
      found.push([i])
    }
  }

  found
}
