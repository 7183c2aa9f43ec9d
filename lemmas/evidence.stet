part of evidence

spec fn highest_value(cuts: [Linear], set: [Bool], count: Int) -> Int {
  claim if count <= cuts.size {
    every i in 0..count { cuts[i].value(set) <= result }
  }

  claim if 0 < count <= cuts.size {
    any i in 0..count { cuts[i].value(set) == result }
  }

  if count <= 0 or count > cuts.size { return 0 }
  last = cuts[count - 1].value(set)
  if count == 1 { last } else { max(highest_value(cuts, set, count - 1), last) }
}

pub proof fn cuts_ignore_mirroring(known: Evidence, set: [Bool], a: Int, b: Int) {
  require set.size == known.size, 0 <= a < set.size, 0 <= b < set.size, known.treats_alike(a, b)

  spec image = mirrored(set, a, b)
  claim known.least_cost(image) == known.least_cost(set)
  claim every cut in known.failure_cuts { cut.value(image) == cut.value(set) } by {
    linear.mirror_has_same_value(cut, set, a, b)
  }

  // Each cut keeps its value, so the highest does too.
  prove every cut in known.cuts { cut.value(image) == cut.value(set) }
}
