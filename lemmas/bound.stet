part of bound

proof fn least_score_gives_the_floors(score: Int, model: Model, kept: [NamedRule]) {
  require every set: List<Bool> {
    if model.may_work(set) and obeys_at(set, kept, model.upfront) { score <= model.best_case(set) }
  }

  require any set: List<Bool> {
    model.may_work(set) and obeys_at(set, kept, model.upfront) and score == model.best_case(set)
  }

  claim every cost: i128 {
    is_floor(cost, model, kept) == (cost <= score.floor_div(model.scale))
  }
}

// Neither a report nor a rule lowers the bound.
pub proof fn floors_last(was: Model, its_rules: [NamedRule], now: Model, kept: [NamedRule]) {
  require now.extends(was), are_kept_in(its_rules, kept)
  claim every cost: i128 {
    if is_floor(cost, was, its_rules) { is_floor(cost, now, kept) }
  }

  prove every set: List<Bool> {
    if now.may_work(set) {
      was.may_work(set) and was.best_case(set) <= now.best_case(set)
    }
  } by {
    best_case_never_falls(was, now, set)
  }
}

proof fn same_knowledge_has_same_floors(
  was: Model,
  its_rules: [NamedRule],
  now: Model,
  kept: [NamedRule],
  best_score: i128,
) {
  require now.extends(was), was.extends(now)
  require are_kept_in(its_rules, kept), its_rules.size == kept.size
  require is_best_score(best_score, was, its_rules)
  claim is_best_score(best_score, now, kept)
  claim every cost: i128 { is_floor(cost, was, its_rules) == is_floor(cost, now, kept) }

  floors_last(was, its_rules, now, kept)
  prove every set: List<Bool> {
    obeys_at(set, kept, now.upfront) == obeys_at(set, its_rules, was.upfront)
  }

  prove every set: List<Bool> {
    if was.is_evaluated(set) { now.best_case(set) == was.best_case(set) }
  } by {
    evaluations_last(was, now, set)
  }
}

pub proof fn floors_follow_prices(
  was: Model,
  its_rules: [NamedRule],
  now: Model,
  kept: [NamedRule],
) {
  require now.knows_the_same_as(was), are_kept_in(its_rules, kept), its_rules.size == kept.size
  claim every cost: i128 {
    is_floor(cost, now, kept) == is_floor_at(cost, was, its_rules, now.upfront)
  }

  prove every set: List<Bool> {
    obeys_at(set, kept, now.upfront) == obeys_at(set, its_rules, now.upfront)
  }

  prove every set: List<Bool> {
    now.may_work(set) == was.may_work(set)
      and now.best_case(set) == was.best_case_at(set, now.upfront)
  }
}

pub proof fn floors_outlast_a_rise(model: Model, kept: [NamedRule], commitment: Int, price: i128) {
  require 0 <= commitment < model.upfront.slopes.size, model.upfront.slopes[commitment] <= price

  spec upfront = model.upfront.with_slope(commitment, price)
  claim every cost: i128 {
    if is_floor(cost, model, kept) { is_floor_at(cost, model, kept, upfront) }
  }

  // A rise makes no set cheaper.
  prove every set: List<Bool> { model.upfront.value(set) <= upfront.value(set) }
}

pub proof fn bookmark_stays_behind(
  mark: Bookmark,
  was: Model,
  its_rules: [NamedRule],
  now: Model,
  kept: [NamedRule],
) {
  require mark.is_behind(was, its_rules), now.grew_from(was), are_kept_in(its_rules, kept)
  require every cost: i128 {
    if mark.had_floor(cost) { is_floor(cost, now, kept) }
  }

  claim mark.is_behind(now, kept)

  growth_adds_up(mark.model, was, now)
}
