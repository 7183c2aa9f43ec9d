part of search

spec fn are_valid(constraints: [Constraint], model: Model, walls: [Linear]) -> Bool {
  every constraint in constraints {
    every set: List<Bool> {
      match constraint.kind {
        :estimate => constraint.linear.value(set) <= model.least_score(set)
        :wall =>
          constraint.linear.value(set) <= 0 or not (model.may_work(set) and clears(set, walls))
      }
    }
  }
}

// Whether the search has found nothing since an earlier state, or else something better.
spec fn Search.follows(self, earlier: Search, model: Model, walls: [Linear]) -> Bool {
  if @best == earlier.best and @ceiling == earlier.ceiling { return true }
  found = @best else return false
  is_wanted(model, walls, found.set, earlier.ceiling)
    and found.score == model.least_score(found.set)
    and @ceiling == found.score
}

// Whether the search has found nothing since an earlier state, and kept all its constraints.
spec fn Search.has_only_added_to(self, earlier: Search) -> Bool {
  @ceiling == earlier.ceiling
    and @best == earlier.best
    and earlier.constraints.is_prefix_of(@constraints)
}

// Whether the search is back at an earlier state's constraints, and has found nothing or something
// better. It can't have given up if its patience was unlimited, or carried on if it had given up.
spec fn Search.has_come_back_to(self, earlier: Search, model: Model, walls: [Linear]) -> Bool {
  @constraints == earlier.constraints
    and @follows(earlier, model, walls)
    and (earlier.patience is :splits_left(_) or @patience == earlier.patience)
}

spec fn keeps_wanted(
  model: Model,
  walls: [Linear],
  whole: [Choice],
  rest: [Choice],
  ceiling: i128?,
) -> Bool {
  every set: List<Bool> {
    if is_inside(set, whole) and is_wanted(model, walls, set, ceiling) { is_inside(set, rest) }
  }
}

spec fn has_equal_in(region: [Choice], set: [Bool], model: Model, walls: [Linear]) -> Bool {
  any other: List<Bool> {
    is_inside(other, region)
      and is_wanted(model, walls, other, none)
      and model.least_score(other) == model.least_score(set)
  }
}

spec fn decides_only_twins(
  model: Model,
  walls: [Linear],
  whole: [Choice],
  rest: [Choice],
  branch: Int,
  is_made: Bool,
) -> Bool {
  if rest.size != whole.size or not (0 <= branch < whole.size) { return false }
  half = whole.with_item_at(branch, choice_of(is_made))
  every i in 0..whole.size {
    if rest[i] != whole[i] {
      rest[i] == choice_of(not is_made)
        and (i == branch
          or (whole[i] is :undecided
            and model.treats_alike(branch, i)
            and treat_alike(walls, branch, i)
            and has_no_report(model, half)))
    }
  }
}

spec fn has_no_report(model: Model, region: [Choice]) -> Bool {
  every set: List<Bool> { not (is_inside(set, region) and model.is_reported(set)) }
}

proof fn excluded_set_has_an_equal(
  model: Model,
  walls: [Linear],
  whole: [Choice],
  rest: [Choice],
  branch: Int,
  is_made: Bool,
  set: List<Bool>,
) {
  require decides_only_twins(model, walls, whole, rest, branch, is_made)
  require is_wanted(model, walls, set, none), is_inside(set, whole), not is_inside(set, rest)

  spec half = whole.with_item_at(branch, choice_of(is_made))
  claim has_equal_in(half, set, model, walls)

  // A set that isn't in the half itself was excluded for a twin, which it can exchange with the
  // branch.
  if set[branch] != is_made {
    prove every twin in 0..set.size {
      if rest[twin] != whole[twin] and set[twin] == is_made {
        has_equal_in(half, set, model, walls)
      }
    } by {
      mirror_is_as_good(model, set, branch, twin)
      mirror_clears_the_same_walls(walls, set, branch, twin)
      prove is_inside(mirrored(set, branch, twin), half)
    }
  }
}

proof fn mirror_clears_the_same_walls(walls: [Linear], set: [Bool], a: Int, b: Int) {
  require 0 <= a < set.size, 0 <= b < set.size, treat_alike(walls, a, b), clears(set, walls)
  claim clears(mirrored(set, a, b), walls)
}
