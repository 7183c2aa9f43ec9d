// Finds the totals that a search may do well to split on, such as how many trucks are booked. Each
// is a whole number for every set. They only affect the search's speed.
import ./linear { Choice, Linear }
import ./model { Model }

// If the cuts weigh the commitments in more ways than this, no one of those matters much.
const max_directions = 8

// This many commitments that are alike have too many arrangements to try.
pub const crowd_size = 8

pub fn measures_of(model: Model) -> List<Linear> {
  // A load is what the cuts weigh the commitments by, such as their tons.
  var loads = List<Linear>()
  for known in model.scenarios {
    add_directions(edit loads, known.cuts)
    add_directions(edit loads, known.failure_cuts)
  }

  if loads.size > max_directions { loads.clear() }

  var measures: List<Linear> = [total_of(List.filled(model.size(), i128(1)))]
  for total in loads.flat_map(counts_by_size) { measures.push_unique(total) }
  measures
}

fn total_of(amounts: [i128]) -> Linear { Linear { constant: 0, slopes: amounts } }

// Adds the direction of each function, until there are too many.
fn add_directions(edit directions: List<Linear>, functions: [Linear]) {
  for function in functions {
    if directions.size > max_directions { return }
    if direction_of(function) is some(direction) { directions.push_unique(direction) }
  }
}

// Returns the smallest whole amounts that are in proportion to the slopes, unless those are all 0.
fn direction_of(function: Linear) -> Linear? {
  sign = (try function.slopes.first_where(slope => slope != 0)).sign()
  step = function.step_in(List.filled(function.slopes.size, Choice.undecided))
  total_of(function.slopes.map(slope => slope / step * sign))
}

// Returns a count of the commitments of each size that's common.
fn counts_by_size(load: Linear) -> List<Linear> {
  var counts = Map<i128, Int>()
  for amount in load.slopes { counts.increment(amount) }
  counts.retain((_, count) => count >= max(crowd_size, load.slopes.size / 8))
  counts.map((size, _) => total_of(load.slopes.map(amount => i128(Int(amount == size)))))
}
