// The cuts that a caller's solver supplies.
import ./linear { Linear }

// Its value for a set of commitments is the constant, plus the slope of each one that the set
// makes.
pub data Cut { constant: Int, slopes: List<Int> }

// Sums of Ints may not fit in an Int, so the package works with wider numbers.
pub fn widen(cut: Cut) -> Linear {
  Linear { constant: cut.constant, slopes: cut.slopes.map(slope => i128(slope)) }
}
