// The cuts that a caller's solver supplies.
import ./linear { Linear, chosen_total }

// Its value for a set of commitments is the constant, plus the slope of each one that the set
// makes.
pub data Cut { constant: Int, slopes: List<Int> }

pub spec fn Cut.value(self, set: [Bool]) -> Int {
  @constant + chosen_total(@slopes, set, @slopes.size)
}

// Sums of Ints may not fit in an Int, so the package works with wider numbers.
pub fn widen(cut: Cut) -> Linear {
  claim result.slopes == cut.slopes
  claim every set: List<Bool> { result.value(set) == cut.value(set) }

  Linear { constant: cut.constant, slopes: cut.slopes.map(slope => i128(slope)) }
}

// Makes a cut from the floats that a linear programming solver gives. Round the costs themselves to
// the nearest whole number, and the cut stays valid if, before rounding, it exceeds no cost by as
// much as a quarter of a unit. Each number may fall by up to a unit, so a tight cut can end up that
// much too low for each of them. Returns none if a number isn't finite, or doesn't fit in an Int.
// For a failure's cut, use failure_from_floats, since rounding may leave this one positive for no
// set.
pub fn Cut.from_floats(constant: F64, slopes: [F64]) -> Cut? {
  spec most = 0.25 / F64(slopes.size + 1)
  claim if result is some(cut) {
    cut.slopes.size == slopes.size
      and is_rounded(cut.constant, constant, most)
      and every i, slope in slopes { is_rounded(cut.slopes[i], slope, most) }
  }

  claim if constant.abs() <= 9e18 and every slope in slopes { slope.abs() <= 9e18 } {
    result is not none
  }

  // The numbers may rise by a quarter of a unit in all, so that 2.9999999 can become 3.
  allowance = 0.25 / F64(slopes.size + 1)
  var cut = Cut { constant: try round_down(constant, allowance), slopes: [] }
  for slope in slopes { cut.slopes.push(try round_down(slope, allowance)) }
  cut
}

// A failure's cut is scaled so that its largest number has this many bits. That's far finer than a
// solver's tolerance, yet coarse enough to hide the last few bits of a float, which are often
// wrong.
const failure_cut_bits = 40

// Makes a failure's cut from a solver's floats. It's positive for no set whose value is at most the
// tolerance, so that a solver's error doesn't rule out a set that only just works. It's positive
// for those above that, unless it's by less than 2e-12 of the largest number, times
// slopes.size + 2. Returns none if a number isn't finite.
pub fn Cut.failure_from_floats(constant: F64, slopes: [F64], tolerance: F64 = 1e-6) -> Cut? {
  require tolerance >= 0.0

  // Only the sign of this cut's value matters, and scaling by a power of two is exact.
  var largest = max(constant.abs(), tolerance)
  for slope in slopes { largest = max(largest, slope.abs()) }
  shift = failure_cut_bits - largest.frexp().1

  var cut = try Cut.from_floats(constant.ldexp(shift), slopes.map(slope => slope.ldexp(shift)))
  cut.constant -= try tolerance.ldexp(shift).ceil().to_int()
  cut
}

fn round_down(number: F64, allowance: F64) -> Int? {
  claim if result is some(whole) { is_rounded(whole, number, allowance) }
  claim if number.abs() <= 9e18 { result is not none }

  whole = if number.ceil() - number <= allowance { number.ceil() } else { number.floor() }
  whole.to_int()
}

// Whether a number was rounded down, or else up by no more than the allowance.
spec fn is_rounded(whole: Int, number: F64, allowance: F64) -> Bool {
  number.floor().to_int() == whole
    or (number.ceil().to_int() == whole and number.ceil() - number <= allowance)
}
