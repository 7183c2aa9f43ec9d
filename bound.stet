// Works out the lower bound that a price cut mustn't undercut, either now or for an earlier time.
part lemmas/bound

import ./evidence { Extent }
import ./linear { Linear }
import ./model { Model, best_case_never_falls, evaluations_last, growth_adds_up }
import ./rules { NamedRule, are_kept_in, are_priced_at, obeys, obeys_at, repriced, walls_of }
import ./search

// Marks a time at which a planner had a best set. Reports and rules are only ever added, so it only
// has to say how many there were. That spares a planner whose prices never change a copy or a
// search.
pub type Bookmark {
  upfront: Linear,
  extents: List<Extent>,
  rule_count: Size,
  best_score: i128,

  // What those stand for.
  model: ProofOnly<Model>,
  rules: ProofOnly<List<NamedRule>>,
}

pub Bookmark is Equal {
  fn equals(self, other: Bookmark) -> Bool {
    @upfront == other.upfront
      and @extents == other.extents
      and @rule_count == other.rule_count
      and @best_score == other.best_score
  }
}

pub fn Bookmark.new(model: Model, kept: [NamedRule], best_score: i128) -> Bookmark {
  proved require is_best_score(best_score, model, kept)
  claim result.is_behind(model, kept)
  claim every cost: i128 { result.had_floor(cost) == is_floor(cost, model, kept) }

  extents = model.scenarios.map(known => known.extent())
  Bookmark {
    upfront: model.upfront,
    extents,
    rule_count: kept.size,
    best_score,
    model: proof_only(model),
    rules: proof_only(kept),
  }
}

// Returns the lower bound at that time, given the planner's model and rules of today.
pub fn Bookmark.lower_bound(self, model: Model, kept: [NamedRule]) -> i128? {
  proved require @is_behind(model, kept) and are_priced_at(kept, model.upfront)
  claim result is some(found) and every cost: i128 { @had_floor(cost) == (cost <= found) }

  earlier = model.rewound(@upfront, @extents)
  earlier_rules = repriced(kept[..@rule_count], @upfront)
  proof same_knowledge_has_same_floors(@model, @rules, earlier, earlier_rules, @best_score)
  lower_bound(earlier, earlier_rules, @best_score)
}

// Returns the least that a set could cost, rounded down, unless every set fails or breaks a rule.
// It's given the least score of the fully evaluated sets that obey the rules, if there are any.
pub fn lower_bound(model: Model, kept: [NamedRule], best_score: i128?) -> i128? {
  proved require is_best_score(best_score, model, kept) and are_priced_at(kept, model.upfront)
  claim if best_score is not none { result is not none }
  claim every cost: i128 {
    is_floor(cost, model, kept) == if result is some(found) { cost <= found } else { true }
  }

  least_score = search.most_promising(model, walls_of(kept), best_score)?.score else best_score
  prove every set: List<Bool> {
    if model.may_work(set) { obeys(set, kept) == obeys_at(set, kept, model.upfront) }
  }

  proof if least_score is some(score) { least_score_gives_the_floors(score, model, kept) }
  least_score.map(score => score.floor_div(model.scale))
}

// The terms that claims use.

// Whether no set that obeys the rules could cost less than this, for all that's known.
pub spec fn is_floor(cost: Int, model: Model, kept: [NamedRule]) -> Bool {
  opaque
  every set: List<Bool> {
    if model.may_work(set) and obeys_at(set, kept, model.upfront) {
      cost * model.scale <= model.best_case(set)
    }
  }
}

// Whether that would be so if the upfront costs were these.
pub spec fn is_floor_at(cost: Int, model: Model, kept: [NamedRule], upfront: Linear) -> Bool {
  opaque
  every set: List<Bool> {
    if model.may_work(set) and obeys_at(set, kept, upfront) {
      cost * model.scale <= model.best_case_at(set, upfront)
    }
  }
}

// Whether this is the least score of the fully evaluated sets that obey the rules.
pub spec fn is_best_score(best_score: i128?, model: Model, kept: [NamedRule]) -> Bool {
  opaque
  (every set: List<Bool> {
    if model.is_evaluated(set) and obeys_at(set, kept, model.upfront) {
      best_score is some(score) and score <= model.best_case(set)
    }
  })
    and (best_score is none or any set: List<Bool> {
      model.is_evaluated(set)
        and obeys_at(set, kept, model.upfront)
        and best_score == model.best_case(set)
    })
}

pub spec fn Bookmark.had_floor(self, cost: Int) -> Bool { is_floor(cost, @model, @rules) }

// Whether this marks a time in the past of a model and its rules, and the bound hasn't fallen
// since.
pub spec fn Bookmark.is_behind(self, model: Model, kept: [NamedRule]) -> Bool {
  opaque
  @upfront == @model.upfront
    and @model.has_extents(@extents)
    and @rule_count == @rules.size
    and is_best_score(@best_score, @model, @rules)
    and model.grew_from(@model)
    and are_kept_in(@rules, kept)
    and every cost: i128 {
      if @had_floor(cost) { is_floor(cost, model, kept) }
    }
}
