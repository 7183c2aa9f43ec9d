// Works out the lower bound that a price cut mustn't undercut, either now or for an earlier time.
import ./evidence { Extent }
import ./linear { Linear }
import ./model { Model }
import ./rules { NamedRule, repriced, walls_of }
import ./search

// Marks a time at which a planner had a best set. Reports and rules are only ever added, so it only
// has to say how many there were. That spares a planner whose prices never change a copy or a
// search.
pub type Bookmark { upfront: Linear, extents: List<Extent>, rule_count: Size, best_score: i128 }

pub fn Bookmark.new(model: Model, kept: [NamedRule], best_score: i128) -> Bookmark {
  extents = model.scenarios.map(known => known.extent())
  Bookmark { upfront: model.upfront, extents, rule_count: kept.size, best_score }
}

// Returns the lower bound at that time, given the planner's model and rules of today.
pub fn Bookmark.lower_bound(self, model: Model, kept: [NamedRule]) -> i128? {
  earlier = model.rewound(@upfront, @extents)
  lower_bound(earlier, repriced(kept[..@rule_count], @upfront), @best_score)
}

// Returns the least that a set could cost, rounded down, unless every set fails or breaks a rule.
// It's given the least score of the fully evaluated sets that obey the rules, if there are any.
pub fn lower_bound(model: Model, kept: [NamedRule], best_score: i128?) -> i128? {
  least_score = search.most_promising(model, walls_of(kept), best_score)?.score else best_score
  least_score.map(score => score.floor_div(model.scale))
}
