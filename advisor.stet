// Advises a search on what to decide next. The advice only affects its speed.
//
// The search can split on one commitment, or on a measure that's a fraction at the relaxation's
// point. The first of these that applies wins:
// 1. The contender that bids most, unless deciding some commitment is sure to raise the score more.
//    The contenders are the coarse, medium and fine measures, and the count of each common load.
// 2. The first fallback that's a crowd, or a group that's as urgent as any commitment.
// 3. The most urgent commitment.
//
// Dead ends come before all that. A few rules may conflict in a way that fractions get around, and
// the search would find that out again for each arrangement of the other commitments. So until it
// has found a set, it first decides whichever fallback or commitment has been a fraction at the
// most dead ends.
import ./linear { Choice, Linear }
import ./measure { Measure, groups_of, measures_of }
import ./model { Model }
import ./relaxation { Relaxation, tolerance }

// A count, or one commitment's share, is only a fraction if it's this far from a whole number. A
// count adds up the rounding errors of its members, so this is wider than search.stet's
// corner_margin.
const least_fraction = 1e-4

// A measure is split on even for this much of its largest amount, since a budget may leave only a
// few cents for a truck that costs millions. The relaxation couldn't see the walls of much less.
const least_sliver = 2.0 * tolerance

// In a fleet of several loads, the real choices are how many to book of each, so any other
// contender only gets credit for this share of its rise.
const credit_for_a_total = 0.5

// A fine measure only bids if it gets credit for this share of the room below the ceiling. Further
// below, the search would climb a unit at a time, and look for the sets that cost each amount.
const least_fine_share = 1.0 / 512.0

// Two walls, one of which every set clears. The first is nearer the relaxation's point.
pub data Split { nearer: Linear, further: Linear }

pub spec fn Split.leaves_no_set_out(self) -> Bool {
  every set: List<Bool> { @nearer.value(set) <= 0 or @further.value(set) <= 0 }
}

pub type Advisor {
  contenders: List<Measure>,

  // If there are no walls, there are no fallbacks, and dead ends aren't counted.
  fallbacks: List<Measure>,

  // At how many dead ends each fallback, and each commitment, has been a fraction.
  fallback_dead_ends: List<Int>,
  dead_ends: List<Int>,
}

pub fn Advisor.new(model: Model, walls: [Linear]) -> Advisor {
  fallbacks = groups_of(model, walls)
  Advisor {
    contenders: measures_of(model),
    fallback_dead_ends: List.filled(fallbacks.size, 0),
    dead_ends: List.filled(if walls.is_empty() { 0 } else { model.size() }, 0),
    fallbacks,
  }
}

// Splits on a measure, unless it's better to decide one commitment. The room is how far the
// relaxation's score is below the ceiling, or 0 if there's none.
pub fn Advisor.split(self, relaxation: Relaxation, region: [Choice], room: F64) -> Split? {
  claim if result is some(split) { split.leaves_no_set_out() }

  point = relaxation.point()
  most_dead_ends = @dead_ends_of_fractions(point).max() else 0
  if most_dead_ends == 0 and @best_contender(relaxation, region, point, room) is some(winner) {
    return split_around(winner.total(region.size), winner.plane_in(region).at(point))
  }

  fallback = try @first_fallback(relaxation, region, point, most_dead_ends)
  split_around(fallback.total(region.size), fallback.at(point))
}

// Returns the contender that bids most, and the first of those that tie.
fn Advisor.best_contender(
  self,
  relaxation: Relaxation,
  region: [Choice],
  point: [F64],
  room: F64,
) -> read Measure? {
  var found: Size? = none, best_bid = 0.0
  for at, contender in @contenders {
    bid = bid_of(contender, relaxation, region, point) else continue
    if contender.kind is :fine and bid < least_fine_share * room { continue }

    // These are worth making whole even if that isn't sure to raise the score at all.
    needs_no_bid =
      contender.kind is :coarse or (contender.kind is :same_load and @fallbacks.is_empty())
    if bid > best_bid or (needs_no_bid and found is none) { (found, best_bid) = (at, bid) }
  }

  winner = try found
  if relaxation.has_choice_worth(best_bid, region) { return none }
  @contenders[winner]
}

// Returns the credit that a contender gets for the rise in the score that splitting on it is sure
// to bring, unless it's whole already.
fn bid_of(contender: Measure, relaxation: Relaxation, region: [Choice], point: [F64]) -> F64? {
  if contender.kind is :same_load {
    if not is_fraction(contender.at(point)) { return none }
    return relaxation.sure_rise_of(contender.plane_in(region), region)
  }

  plane = contender.plane_in(region)
  if not is_fraction(plane.at(point), least_sliver * plane.steepness()) { return none }
  credit_for_a_total * relaxation.sure_rise_of(plane, region)
}

// Returns the first fallback that's worth counting, of those with at least this many dead ends.
fn Advisor.first_fallback(
  self,
  relaxation: Relaxation,
  region: [Choice],
  point: [F64],
  least_dead_ends: Int,
) -> read Measure? {
  if @fallbacks.is_empty() { return none }
  most_urgency = relaxation.urgencies(region).max() else 0.0
  for at, fallback in @fallbacks {
    if not is_fraction(fallback.at(point)) or @fallback_dead_ends[at] < least_dead_ends { continue }
    if fallback.kind is :crowd
        or relaxation.urgency_of(fallback.plane_in(region), region) >= most_urgency {
      return fallback
    }
  }

  none
}

// Splits the sets into those whose total is below a fraction, and those whose total is above it.
fn split_around(total: Linear, fraction: F64) -> Split? {
  // A value that's out of range comes from a relaxation that gave up.
  below = try fraction.floor().to_int(-Int.max_value(), Int.max_value() - 1)
  (fewer, more) = (total.excess_over(below), total.shortfall_from(below + 1))
  if fraction.round() < fraction { return Split { nearer: fewer, further: more } }
  Split { nearer: more, further: fewer }
}

// Says how much it would tell to decide each commitment.
pub fn Advisor.urgencies(
  self,
  relaxation: Relaxation,
  region: [Choice],
  point: [F64],
) -> List<F64> {
  dead_ends = @dead_ends_of_fractions(point)
  if dead_ends.any(count => count > 0) { return dead_ends.map(count => F64(count)) }
  relaxation.urgencies(region)
}

// Notes that a half of the region around this point had no set.
pub fn Advisor.note_dead_end(edit self, point: [F64]) {
  for i in 0..@dead_ends.size {
    if is_fraction(point[i]) { @dead_ends[i] += 1 }
  }

  for at, fallback in @fallbacks {
    if is_fraction(fallback.at(point)) { @fallback_dead_ends[at] += 1 }
  }
}

pub fn Advisor.forget_dead_ends(edit self) {
  for edit count in @dead_ends { count = 0 }
}

fn Advisor.dead_ends_of_fractions(self, point: [F64]) -> List<Int> {
  List.filled_by(@dead_ends.size, i => if is_fraction(point[i]) { @dead_ends[i] } else { 0 })
}

fn is_fraction(number: F64, margin: F64 = least_fraction) -> Bool {
  (number - number.round()).abs() >= margin
}
