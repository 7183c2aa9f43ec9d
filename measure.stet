// Finds the totals that a search may do well to split on, such as how many trucks are booked or how
// many tons they carry. Each is a whole number for every set. They only affect the search's speed.
//
// If trucks carry multiples of 10 tons at one fee a ton, and the relaxation wants 2,005 tons,
// deciding a truck only moves the odd 5 to another. Splitting into at most 200 tens and at least
// 201 takes one step.
import random
import ./linear { Choice, Linear, gcd }
import ./model { Model }

// With amounts above this, the floats can't tell whether a total is whole.
const max_amount = 100_000

// This many commitments that are alike have too many arrangements to try.
pub const crowd_size = 8

// If fewer than this have the same load, deciding them one by one is quicker than counting them.
const least_with_a_load = 4

// A step is guessed from this many samples, each of this many differences between amounts. It's
// only used if more than this share of the amounts fit it, beyond those that would by chance.
const step_samples = 32
const differences_per_sample = 4
const least_fit = 0.4

// An offer is a load and a fee that some commitment has. With more different loads than this, and
// more offers for each, some set is close to any point, and splits only slow the search for it.
const many_loads = 16
const many_offers_per_load = 8

// The fees say little more than the score, unless offers often repeat and a load mostly has one
// fee.
const few_offers_per_commitment = 0.75
const few_offers_per_load = 1.5

// A coarse measure is worth making whole even if that costs nothing. Trucks of 23, 33 and 43 tons
// can carry almost any total, but few totals once their count and their tens are whole.
//
// A fine one, which is the fees, is only worth it near the ceiling. Further below, the search would
// climb a unit at a time, and look for the sets that cost exactly each amount.
pub type Grain = coarse | medium | fine
pub data Measure { total: Linear, grain: Grain }

pub fn measures_of(model: Model) -> List<Measure> {
  count = total_of(List.filled(model.size(), i128(1)))
  load = load_of(model) else return [Measure { total: count, grain: :medium }]

  // The count is only coarse along with some steps.
  var measures: List<Measure> = match in_steps(load) {
    some(total) => [Measure { total: count, grain: :coarse }, Measure { total, grain: :coarse }]
    none => [Measure { total: count, grain: :medium }]
  }

  for measure in exact_measures(load, model.upfront) {
    if measures.all(other => other.total != measure.total) { measures.push(measure) }
  }

  measures.retain(measure => measure.total.slopes.all(amount => amount.abs() <= max_amount))
  measures
}

fn total_of(amounts: [i128]) -> Linear { Linear { constant: 0, slopes: amounts } }

// Returns what the cuts weigh the commitments by, such as their tons, if they all agree. Making
// several loads whole at once would be a harder puzzle than the one that the search began with.
pub fn load_of(model: Model) -> Linear? {
  var load: Linear? = none
  for known in model.scenarios {
    for cuts in [known.cuts[..], known.failure_cuts[..]] {
      for cut in cuts {
        direction = direction_of(cut) else continue
        if load is some(other) and other != direction { return none }
        load = direction
      }
    }
  }

  load
}

// Returns the smallest whole amounts that are in proportion to the slopes, unless those are all 0.
fn direction_of(function: Linear) -> Linear? {
  sign = (try function.slopes.first_where(slope => slope != 0)).sign()
  step = function.step_in(List.filled(function.slopes.size, Choice.undecided))
  total_of(function.slopes.map(slope => slope / step * sign))
}

// If most amounts are a whole number of steps apart, returns each one's nearest number of steps. So
// trucks of 23, 33, 43 and 44 tons count as 2, 3, 4 and 4. The step is guessed from small samples,
// so that a few odd amounts don't hide it.
fn in_steps(total: Linear) -> Linear? {
  amounts = total.slopes
  var rng = random.new(0), found: Linear? = none, best_fit = least_fit
  for _ in 0..step_samples {
    first = amounts[rng.below(amounts.size)]
    var step = i128(0)
    for _ in 0..differences_per_sample {
      step = gcd(step, amounts[rng.below(amounts.size)] - first)
    }

    if step < 2 { continue }

    fitting = amounts.count(amount => (amount - first) % step == 0)
    fit = F64(fitting) / F64(amounts.size) - 1.0 / F64(step)
    if fit <= best_fit { continue }

    offset = first.floor_mod(step) - step / 2
    found = total_of(amounts.map(amount => (amount - offset).floor_div(step)))
    best_fit = fit
  }

  found
}

// Returns a load itself, and perhaps the total of the fees.
fn exact_measures(load: Linear, fees: Linear) -> List<Measure> {
  pairs = List.filled_by(load.slopes.size, i => (load.slopes[i], fees.slopes[i]))
  (loads, offers) = (Set.of(load.slopes).size, Set.of(pairs).size)
  if loads > many_loads and offers > many_offers_per_load * loads { return [] }

  var measures: List<Measure> = [Measure { total: load, grain: :medium }]
  is_price_list = F64(offers) <= few_offers_per_commitment * F64(pairs.size)
    and F64(offers) < few_offers_per_load * F64(loads)

  // The fees are counted in steps, since a new price may leave them no common divisor.
  if is_price_list and direction_of(fees) is some(total) {
    measures.push(Measure { total: in_steps(total) else total, grain: :fine })
  }

  measures
}

// Returns the commitments of each common size, unless there's only one size. Two are taken to be of
// one size if their slopes add up to the same over all the cuts.
pub fn sizes_of(model: Model) -> List<List<Size>> {
  var sums = List.filled(model.size(), i128(0))
  for known in model.scenarios {
    for cuts in [known.cuts[..], known.failure_cuts[..]] {
      for cut in cuts {
        for i, slope in cut.slopes { sums[i] += slope }
      }
    }
  }

  var sizes = Map<i128, List<Size>>()
  for i, sum in sums { sizes.get_or_insert(sum, []).push(i) }
  sizes.values().filter(members => least_with_a_load <= members.size < model.size())
}
