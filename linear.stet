// Exact linear functions of a set of yes-or-no commitments.

// Its value for a set is the constant, plus the slope of each commitment that the set makes.
pub data Linear { constant: i128, slopes: List<i128> }

// Whether a commitment is made. A list of these is a region, which holds every set that agrees with
// its decided choices.
pub type Choice = no | yes | undecided

pub fn contains(region: [Choice], set: [Bool]) -> Bool {
  require set.size == region.size

  for i, choice in region {
    if choice is not :undecided and set[i] != (choice is :yes) { return false }
  }

  true
}

pub fn Linear.flat(size: Size, constant: i128) -> Linear {
  Linear { constant, slopes: List.filled(size, i128(0)) }
}

pub fn Linear.at(self, set: [Bool]) -> i128 {
  require set.size == @slopes.size

  var total = @constant
  for i, slope in @slopes {
    if set[i] { total += slope }
  }

  total
}

pub fn Linear.add_scaled(edit self, other: Linear, factor: Int) {
  require other.slopes.size == @slopes.size

  @constant += other.constant * factor
  for i, slope in other.slopes { @slopes[i] += slope * factor }
}

// Returns the least value that any set in the region has.
pub fn Linear.least_in(self, region: [Choice]) -> i128 {
  require region.size == @slopes.size

  var total = @constant
  for i, slope in @slopes {
    total += match region[i] {
      :no => 0
      :yes => slope
      :undecided => min(slope, 0)
    }
  }

  total
}
