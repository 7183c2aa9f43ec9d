// Advises a search on what to decide next. The advice only affects its speed.
//
// If the relaxation wants 60.5 trucks of one size, deciding one only moves the half to another, and
// the search would try all their arrangements. Splitting on a measure, such as their count, into at
// most 60 and then at least 61, takes one step. In a fleet of several sizes, the real choices are
// how many to book of each, so another measure has to do much better than those counts.
//
// Rules also tell apart commitments that cost the same, so the search can't treat those as twins.
// So a search that has walls counts groups of commitments that are alike, too.
//
// A few rules may also conflict in a way that fractions get around. The search would find that out
// again for each arrangement of the other commitments. So until it has found a set, it first
// decides whatever has been a fraction at the most dead ends.
import math
import ./linear { Choice, Linear, are_twins_in }
import ./measure { Measure, crowd_size, load_of, measures_of, sizes_of }
import ./model { Model }
import ./relaxation { Relaxation, tolerance }
import ./sketch { plane_in }

// A count, or one commitment's share, is only a fraction if it's this far from a whole number. A
// count adds up the rounding errors of its members, so this is wider than search.stet's
// corner_margin.
const least_fraction = 1e-4

// A measure is split on even for this much of its largest amount, since a budget may leave only a
// few cents for a truck that costs millions. The relaxation couldn't see the walls of much less.
const least_sliver = 2.0 * tolerance

// A fine measure is only split on if it gets credit for this share of the room below the ceiling.
const least_fine_share = 1.0 / 512.0

// If the cuts agree on a load, the best set is usually just above the relaxation's least score, so
// a search that isn't over after this many splits does better to guess. Other problems, such as the
// depots of bench/main.stet, would lose more time to wrong guesses than they gained.
const patience_with_a_load = 16

// A crowd is counted whenever its count is a fraction. Any other group is only counted if that
// raises the score as much as deciding one commitment would.
data Group { members: List<Size>, is_crowd: Bool, dead_ends: Int = 0 }

// Two walls, one of which every set clears. The first is nearer the relaxation's point.
pub data Split { nearer: Linear, further: Linear }

// If there are no walls, there are no groups, and dead ends aren't counted.
pub type Advisor {
  pub readonly patience: Size?,
  measures: List<Measure>,
  sizes: List<List<Size>>,
  groups: List<Group> = [],
  dead_ends: List<Int> = [],
}

// The groups are all the commitments, and then those that are alike in the walls, in the cuts, in
// their upfront costs, or in both of the last two.
pub fn Advisor.new(model: Model, walls: [Linear]) -> Advisor {
  (measures, sizes) = (measures_of(model), sizes_of(model))
  patience: Size? = if load_of(model) is none { none } else { patience_with_a_load }
  if walls.is_empty() { return Advisor { patience, measures, sizes } }
  size = model.size()
  alike = classes(size, (a, b) => are_twins_in(walls, a, b))
    + classes(size, (a, b) => model.scenarios.all(known => known.are_twins(a, b)))
    + classes(size, (a, b) => model.upfront.slopes[a] == model.upfront.slopes[b])
  twins = classes(size, (a, b) => model.are_twins(a, b))

  var groups: List<Group> = [Group { members: List.filled_by(size, i => i), is_crowd: false }]
  for members in alike.filter(class => class.size < size) + twins {
    if members.size > 1 {
      groups.push_unique(Group { members, is_crowd: members.size >= crowd_size })
    }
  }

  Advisor { patience, measures, sizes, groups, dead_ends: List.filled(size, 0) }
}

fn classes(size: Size, are_alike: fn(Size, Size) -> Bool) -> List<List<Size>> {
  var found = List<List<Size>>()
  for i in 0..size {
    if found.find_where(class => are_alike(class[0], i)) is some(at) {
      found[at].push(i)
    } else {
      found.push([i])
    }
  }

  found
}

// Splits on a measure or a size's count, or else on the first group that's worth counting at the
// relaxation's point. The room is how far its score is below the ceiling, or 0 if there's none.
pub fn Advisor.split(self, relaxation: Relaxation, region: [Choice], room: F64) -> Split? {
  claim if result is some(split) {
    every set: List<Bool> {
      split.nearer.value(set) <= 0 or split.further.value(set) <= 0
    }
  }

  point = relaxation.point()
  most_dead_ends = @dead_ends_of_fractions(point).max() else 0
  if most_dead_ends == 0 and @best_total(relaxation, region, point, room) is some(total) {
    return split_around(total, plane_in(region, total).at(point))
  }

  if @groups.is_empty() { return none }
  most_urgency = relaxation.urgencies(region).max() else 0.0
  for group in @groups {
    total = count_at(group.members, point)
    if not is_fraction(total) or group.dead_ends < most_dead_ends { continue }

    count = count_of(group.members, region.size)
    if group.is_crowd or relaxation.urgency_of(plane_in(region, count), region) >= most_urgency {
      return split_around(count, total)
    }
  }

  none
}

// Returns the measure or the size's count that's sure to raise the score most, unless deciding one
// commitment would raise it more. A measure only gets credit for half of its rise. If nothing is
// sure to raise the score, it returns the first coarse measure that's a fraction, or else such a
// count, unless there are groups to choose from.
fn Advisor.best_total(
  self,
  relaxation: Relaxation,
  region: [Choice],
  point: [F64],
  room: F64,
) -> Linear? {
  var found: Linear? = none, best_rise = 0.0
  for measure in @measures {
    plane = plane_in(region, measure.total)
    if not is_fraction(plane.at(point), least_sliver * plane.steepness()) { continue }
    rise = relaxation.sure_rise_of(plane, region) / 2.0
    if measure.grain is :fine and rise < least_fine_share * room { continue }
    if rise > best_rise or (measure.grain is :coarse and found is none) {
      (found, best_rise) = (measure.total, rise)
    }
  }

  for members in @sizes {
    if not is_fraction(count_at(members, point)) { continue }
    count = count_of(members, region.size)
    rise = relaxation.sure_rise_of(plane_in(region, count), region)
    if rise > best_rise or (found is none and @groups.is_empty()) {
      (found, best_rise) = (count, rise)
    }
  }

  if found is none or relaxation.has_choice_worth(best_rise, region) { none } else { found }
}

// Splits the sets into those whose total is below a fraction, and those whose total is above it.
fn split_around(total: Linear, fraction: F64) -> Split? {
  // A value that's out of range comes from a relaxation that gave up.
  below = try fraction.floor().to_int(-Int.max_value(), Int.max_value() - 1)
  (fewer, more) = (total.excess_over(below), total.shortfall_from(below + 1))
  if fraction.round() < fraction { return Split { nearer: fewer, further: more } }
  Split { nearer: more, further: fewer }
}

// Says how much it would tell to decide each commitment.
pub fn Advisor.urgencies(
  self,
  relaxation: Relaxation,
  region: [Choice],
  point: [F64],
) -> List<F64> {
  dead_ends = @dead_ends_of_fractions(point)
  if dead_ends.any(count => count > 0) { return dead_ends.map(count => F64(count)) }
  relaxation.urgencies(region)
}

// Notes that a half of the region around this point had no set.
pub fn Advisor.note_dead_end(edit self, point: [F64]) {
  for i in 0..@dead_ends.size {
    if is_fraction(point[i]) { @dead_ends[i] += 1 }
  }

  for edit group in @groups {
    if is_fraction(count_at(group.members, point)) { group.dead_ends += 1 }
  }
}

pub fn Advisor.forget_dead_ends(edit self) {
  for edit count in @dead_ends { count = 0 }
}

fn Advisor.dead_ends_of_fractions(self, point: [F64]) -> List<Int> {
  List.filled_by(@dead_ends.size, i => if is_fraction(point[i]) { @dead_ends[i] } else { 0 })
}

fn count_at(members: [Size], point: [F64]) -> F64 { math.sum_of(members, i => point[i]) }

// Returns the function that counts these commitments, out of this many.
fn count_of(members: [Size], size: Size) -> Linear {
  var count = Linear.flat(size, 0)
  for i in members { count.slopes[i] = 1 }
  count
}

fn is_fraction(number: F64, margin: F64 = least_fraction) -> Bool {
  (number - number.round()).abs() >= margin
}
