// The cuts that a caller's solver supplies.
import ./linear { Linear, chosen_total }

// Its value for a set of commitments is the constant, plus the slope of each one that the set
// makes.
pub data Cut { constant: Int, slopes: List<Int> }

pub spec fn Cut.value(self, set: [Bool]) -> Int {
  @constant + chosen_total(@slopes, set, @slopes.size)
}

// Sums of Ints may not fit in an Int, so the package works with wider numbers.
pub fn widen(cut: Cut) -> Linear {
  claim result.slopes == cut.slopes
  claim every set: List<Bool> { result.value(set) == cut.value(set) }

  Linear { constant: cut.constant, slopes: cut.slopes.map(slope => i128(slope)) }
}

// Makes a cut from the floats that a linear programming solver gives. Round the costs themselves to
// the nearest whole number, and the cut stays valid if the solver's error is under a quarter of a
// unit. Returns none if a number isn't finite, or doesn't fit in an Int.
pub fn Cut.from_floats(constant: F64, slopes: [F64]) -> Cut? {
  spec most = 0.25 / F64(slopes.size + 1)
  claim if result is some(cut) {
    cut.slopes.size == slopes.size
      and is_rounded(cut.constant, constant, most)
      and every i, slope in slopes { is_rounded(cut.slopes[i], slope, most) }
  }

  claim if constant.abs() <= 9e18 and every slope in slopes { slope.abs() <= 9e18 } {
    result is not none
  }

  // The numbers may rise by a quarter of a unit in all, so that 2.9999999 can become 3.
  allowance = 0.25 / F64(slopes.size + 1)
  var cut = Cut { constant: try round_down(constant, allowance), slopes: [] }
  for slope in slopes { cut.slopes.push(try round_down(slope, allowance)) }
  cut
}

fn round_down(number: F64, allowance: F64) -> Int? {
  claim if result is some(whole) { is_rounded(whole, number, allowance) }
  claim if number.abs() <= 9e18 { result is not none }

  whole = if number.ceil() - number <= allowance { number.ceil() } else { number.floor() }
  whole.to_int()
}

// Whether a number was rounded down, or else up by no more than the allowance.
spec fn is_rounded(whole: Int, number: F64, allowance: F64) -> Bool {
  number.floor().to_int() == whole
    or (number.ceil().to_int() == whole and number.ceil() - number <= allowance)
}
