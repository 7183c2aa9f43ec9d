// Works out the lower bound that a price cut mustn't undercut.
import ./model { Model }
import ./rules { NamedRule, walls_of }
import ./search

// All that a planner's lower bound depended on at one time.
pub data Snapshot { model: Model, rules: List<NamedRule>, best_score: i128 }

// Returns the least that a set could cost, rounded down, unless every set fails or breaks a rule.
// It's given the least score of the fully evaluated sets that obey the rules, if there are any.
pub fn lower_bound(model: Model, kept: [NamedRule], best_score: i128?) -> i128? {
  least_score = search.most_promising(model, walls_of(kept), best_score)?.score else best_score
  least_score.map(score => score.floor_div(model.scale))
}
