// Finds the totals that a search may do well to split on, such as how many trucks are booked or how
// many tons they carry. Each is a whole number for every set. They only affect the search's speed.
//
// If trucks carry multiples of 10 tons at one fee a ton, and the relaxation wants 2,005 tons,
// deciding a truck only moves the odd 5 to another. Splitting into at most 200 tens and at least
// 201 takes one step.
import random
import ./linear { Choice, Linear, gcd }
import ./model { Model }

// If the cuts weigh the commitments in more ways than this, no one of those matters much.
const max_directions = 8

// With amounts above this, the floats can't tell whether a total is whole.
const max_amount = 100_000

// This many commitments that are alike have too many arrangements to try.
pub const crowd_size = 8

// A coarse measure is worth making whole even if that costs nothing. Trucks of 23, 33 and 43 tons
// can carry almost any total, but few totals once their count and their tens are whole.
pub data Measure { total: Linear, is_coarse: Bool }

pub fn measures_of(model: Model, walls: [Linear]) -> List<Measure> {
  // A load is what the cuts weigh the commitments by, such as their tons.
  var loads = List<Linear>(), limits = List<Linear>()
  for known in model.scenarios {
    add_directions(edit loads, known.cuts)
    add_directions(edit loads, known.failure_cuts)
  }

  if loads.size > max_directions { loads.clear() }
  add_directions(edit limits, walls)

  // The count is only coarse along with some steps.
  count = total_of(List.filled(model.size(), i128(1)))
  steps = (loads + limits).filter_map(in_steps)
  var measures: List<Measure> = [Measure { total: count, is_coarse: not steps.is_empty() }]
  for at, total in steps + loads.flat_map(load => fine_totals(load, model.upfront)) {
    if measures.any(measure => measure.total == total) { continue }
    if total.slopes.all(amount => amount.abs() <= max_amount) {
      measures.push(Measure { total, is_coarse: at < steps.size })
    }
  }

  measures
}

fn total_of(amounts: [i128]) -> Linear { Linear { constant: 0, slopes: amounts } }

// Adds the direction of each function, until there are too many.
fn add_directions(edit directions: List<Linear>, functions: [Linear]) {
  for function in functions {
    if directions.size > max_directions { return }
    if direction_of(function) is some(direction) { directions.push_unique(direction) }
  }
}

// Returns the smallest whole amounts that are in proportion to the slopes, unless those are all 0.
fn direction_of(function: Linear) -> Linear? {
  sign = (try function.slopes.first_where(slope => slope != 0)).sign()
  step = function.step_in(List.filled(function.slopes.size, Choice.undecided))
  total_of(function.slopes.map(slope => slope / step * sign))
}

// If most amounts are a whole number of steps apart, returns each one's nearest number of steps. So
// trucks of 23, 33, 43 and 44 tons count as 2, 3, 4 and 4. The step is guessed from small samples,
// so that a few odd amounts, such as a fee that was changed by 1, don't hide it.
fn in_steps(total: Linear) -> Linear? {
  amounts = total.slopes
  var rng = random.new(0), found: Linear? = none, best_fit = 0.4
  for _ in 0..32 {
    first = amounts[rng.below(amounts.size)]
    var step = i128(0)
    for _ in 0..4 { step = gcd(step, amounts[rng.below(amounts.size)] - first) }
    if step < 2 { continue }

    // This is the share of the amounts that fit, beyond those that would by chance.
    fitting = amounts.count(amount => (amount - first) % step == 0)
    fit = F64(fitting) / F64(amounts.size) - 1.0 / F64(step)
    if fit <= best_fit { continue }

    offset = first.floor_mod(step) - step / 2
    found = total_of(amounts.map(amount => (amount - offset).floor_div(step)))
    best_fit = fit
  }

  found
}

// Returns a load itself, the counts of its common sizes, and perhaps the total of the fees.
fn fine_totals(load: Linear, fees: Linear) -> List<Linear> {
  pairs = List.filled_by(load.slopes.size, i => (load.slopes[i], fees.slopes[i]))
  (sizes, offers) = (Set.of(load.slopes).size, Set.of(pairs).size)

  // With many sizes and many fees for each, some set is close to any point, and splits only slow
  // the search for it.
  if sizes > 2 * crowd_size and offers > crowd_size * sizes { return [] }
  var totals = [load] + counts_by_size(load)

  // Unless offers repeat and a size mostly has one fee, the fees say little more than the score.
  if offers < pairs.size and 2 * offers < 3 * sizes and direction_of(fees) is some(total) {
    totals.push(total)
  }

  totals
}

// Returns a count of the commitments of each size that's common.
fn counts_by_size(load: Linear) -> List<Linear> {
  var counts = Map<i128, Int>()
  for amount in load.slopes { counts.increment(amount) }
  counts.retain((_, count) => count >= max(crowd_size, load.slopes.size / 8))
  counts.map((size, _) => total_of(load.slopes.map(amount => i128(Int(amount == size)))))
}
