// Returns every set of this many commitments.
pub fn all_sets(size: Size) -> List<List<Bool>> {
  List.filled_by(1 << size, bits => List.filled_by(size, i => (bits >> i) & 1 == 1))
}
