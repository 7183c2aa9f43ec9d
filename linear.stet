// Exact linear functions of a set of yes-or-no commitments.
part lemmas/linear

// Its value for a set is the constant, plus the slope of each commitment that the set makes.
pub data Linear { constant: i128, slopes: List<i128> }

// Whether a commitment is made. A list of these is a region, which holds every set that agrees with
// its decided choices.
pub type Choice = no | yes | undecided

pub fn choice_of(is_made: Bool) -> Choice {
  if is_made { :yes } else { :no }
}

pub fn contains(region: [Choice], set: [Bool]) -> Bool {
  require set.size == region.size
  claim result == is_inside(set, region)

  for i, choice in region {
    if choice == choice_of(not set[i]) { return false }
  }

  true
}

pub fn Linear.flat(size: Size, constant: i128) -> Linear {
  claim result.slopes.size == size
  claim every set: List<Bool> { result.value(set) == constant }

  flat = Linear { constant, slopes: List.filled(size, i128(0)) }

  // This follows by induction on the number of commitments.
  prove every set: List<Bool> { flat.value(set) == constant }

  flat
}

// Returns the function that adds up the amounts of the commitments that a set makes.
pub fn Linear.total_of(amounts: [Int]) -> Linear {
  claim result.constant == 0 and result.slopes == amounts
  claim every set: List<Bool> {
    result.value(set) == chosen_total(amounts, set, amounts.size)
  }

  Linear { constant: 0, slopes: amounts.map(amount => i128(amount)) }
}

pub fn Linear.at(self, set: [Bool]) -> i128 {
  require set.size == @slopes.size
  claim result == @value(set)

  var total = @constant
  for i, slope in @slopes {
    if set[i] { total += slope }
  }

  total
}

pub fn Linear.add_scaled(edit self, other: Linear, factor: i128) {
  require other.slopes.size == @slopes.size
  claim @slopes.size == old @slopes.size
  claim every set: List<Bool> {
    @value(set) == (old self).value(set) + other.value(set) * factor
  } by {
    totals_are_linear(@slopes, old @slopes, other.slopes, factor, set, @slopes.size)
  }

  @constant += other.constant * factor
  for i, slope in other.slopes { @slopes[i] += slope * factor }
}

// Returns the function that says how far this one is above a limit.
pub fn Linear.excess_over(self, limit: Int) -> Linear {
  claim every set: List<Bool> { result.value(set) == @value(set) - limit }

  Linear { constant: @constant - limit, slopes: @slopes }
}

// Returns the function that says how far this one is below a limit.
pub fn Linear.shortfall_from(self, limit: Int) -> Linear {
  claim every set: List<Bool> { result.value(set) == limit - @value(set) }

  var shortfall = Linear.flat(@slopes.size, limit)
  shortfall.add_scaled(self, -1)
  shortfall
}

// Raises the constant to a multiple of what divides every slope, which makes the function positive
// for no more sets. A budget of 255 for fees that are all multiples of 10 is really one of 250, and
// the search would try every way to spend the other 5.
pub fn Linear.tighten(edit self) {
  claim @slopes == old @slopes
  claim every set: List<Bool> { (@value(set) <= 0) == ((old self).value(set) <= 0) }

  highest = @round_down(0, List.filled(@slopes.size, Choice.undecided))

  // It would be sound to tighten a wall that has the lowest Int as an amount, but it would change
  // which of several tied sets is proposed.
  if highest != 0 and @slopes.all(slope => slope.abs() <= Int.max_value()) { @constant -= highest }
}

// Rounds a limit down to a whole number of steps from the region's least value. No set in the
// region has a value between the two.
pub fn Linear.round_down(self, limit: i128, region: [Choice]) -> i128 {
  require region.size == @slopes.size
  claim result <= limit
  claim every set: List<Bool> {
    if agrees_with(set, region) and @value(set) <= limit { @value(set) <= result }
  }

  step = @step_in(region)
  if step <= 1 { return limit }
  prove every set: List<Bool> {
    if agrees_with(set, region) { (@value(set) - @least_value(region)) % step == 0 }
  } by {
    excess_is_a_multiple(@slopes, region, set, step, region.size)
  }

  limit - (limit - @least_in(region)).floor_mod(step)
}

// Returns the greatest number that divides each undecided slope, or 0 if those are all 0.
pub fn Linear.step_in(self, region: [Choice]) -> i128 {
  require region.size == @slopes.size
  claim every i, slope in @slopes {
    if region[i] is :undecided { divides(result, slope) }
  }

  var step = i128(0)
  for i, slope in @slopes {
    if region[i] is :undecided { step = gcd(step, slope) }
    if step == 1 { return 1 }
  }

  step
}

// The prelude's gcd is only for Ints.
pub fn gcd(a: i128, b: i128) -> i128 {
  claim result >= 0 and divides(result, a) and divides(result, b)

  var larger = a.abs(), smaller = b.abs()
  while smaller != 0 {
    invariant larger >= 0 and smaller >= 0
    invariant every common: i128 {
      if divides(common, larger) and divides(common, smaller) {
        divides(common, a) and divides(common, b)
      }
    }

    decreases smaller

    (larger, smaller) = (smaller, larger % smaller)
  }

  larger
}

// Whether none of these functions is positive for a set.
pub fn is_within(set: [Bool], walls: [Linear]) -> Bool {
  claim result == clears(set, walls)

  walls.all(wall => wall.at(set) <= 0)
}

// Whether every wall gives two commitments the same slope.
pub fn are_twins_in(walls: [Linear], a: Size, b: Size) -> Bool {
  claim result == treat_alike(walls, a, b)

  walls.all(wall => wall.slopes[a] == wall.slopes[b])
}

// Returns the least value that any set in the region has.
pub fn Linear.least_in(self, region: [Choice]) -> i128 {
  require region.size == @slopes.size
  claim result == @least_value(region)

  var total = @constant
  for i, slope in @slopes {
    total += match region[i] {
      :no => 0
      :yes => slope
      :undecided => min(slope, 0)
    }
  }

  total
}

// The terms that claims use.

pub spec fn Linear.value(self, set: [Bool]) -> Int {
  opaque
  @constant + chosen_total(@slopes, set, @slopes.size)
}

pub spec fn Linear.least_value(self, region: [Choice]) -> Int {
  opaque
  @constant + least_total(@slopes, region, @slopes.size)
}

pub spec fn Linear.with_slope(self, at: Int, slope: i128) -> Linear {
  if not (0 <= at < @slopes.size) { return self }
  Linear { constant: @constant, slopes: @slopes.with_item_at(at, slope) }
}

pub spec fn clears(set: [Bool], walls: [Linear]) -> Bool {
  every wall in walls { wall.value(set) <= 0 }
}

pub spec fn treat_alike(walls: [Linear], a: Int, b: Int) -> Bool {
  every wall in walls { wall.slopes.get(a) == wall.slopes.get(b) }
}

pub spec fn is_inside(set: [Bool], region: [Choice]) -> Bool {
  set.size == region.size
    and every i in 0..set.size { region[i] is :undecided or set[i] == (region[i] is :yes) }
}

// Whether a set of any size makes each of a region's decided choices.
spec fn agrees_with(set: [Bool], region: [Choice]) -> Bool {
  every i, choice in region {
    choice is :undecided or (i < set.size and set[i]) == (choice is :yes)
  }
}

pub spec fn undecided_count(region: [Choice]) -> Int {
  region.count(choice => choice is :undecided)
}

// The set with two of its commitments exchanged.
pub spec fn mirrored(set: [Bool], a: Int, b: Int) -> [Bool] {
  require 0 <= a < set.size, 0 <= b < set.size

  set.with_item_at(a, set[b]).with_item_at(b, set[a])
}

// Adds up those of the first few slopes whose commitments are made.
pub spec fn chosen_total(slopes: [Int], set: [Bool], count: Int) -> Int {
  if count <= 0 or count > slopes.size { return 0 }
  chosen_total(slopes, set, count - 1)
    + if count <= set.size and set[count - 1] { slopes[count - 1] } else { 0 }
}

spec fn least_total(slopes: [i128], region: [Choice], count: Int) -> Int {
  if count <= 0 or count > slopes.size or count > region.size { return 0 }
  (slope, choice) = (slopes[count - 1], region[count - 1])
  is_made = choice is :yes or (choice is :undecided and slope < 0)
  least_total(slopes, region, count - 1) + if is_made { slope } else { 0 }
}
