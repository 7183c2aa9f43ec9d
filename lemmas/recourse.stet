part of recourse

proof fn cheapest_has_best_score(
  best: Candidate?,
  completed: [Candidate],
  known: Model,
  kept: [NamedRule],
) {
  require is_first_cheapest(best, completed, kept), are_priced_at(kept, known.upfront)
  require every done in completed {
    known.is_evaluated(done.set) and done.score == known.best_case(done.set)
  }

  require every set: List<Bool> {
    if known.is_evaluated(set) {
      any done in completed { done.set == set }
    }
  }

  claim is_best_score(best?.score, known, kept)
}

internal proof fn right_bound_is_highest_floor(
  best: Recommendation,
  known: Model,
  kept: [NamedRule],
) {
  require best.has_right_bounds(known, kept), are_priced_at(kept, known.upfront)
  claim every cost: i128 { is_floor(cost, known, kept) == (cost <= best.lower_bound) }

  prove every set: List<Bool> {
    if known.may_work(set) { obeys(set, kept) == obeys_at(set, kept, known.upfront) }
  }
}
