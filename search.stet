// Finds the open set with the least estimate, by branch and bound.
import ./linear { Choice }
import ./model { Model }

pub data Candidate { set: List<Bool>, score: i128 }

type Search {
  // Only a set that scores less than this is wanted. It falls as better ones are found.
  ceiling: i128?,
  best: Candidate? = none,
}

// Returns the open set with the least estimate, unless there's none below the ceiling.
pub fn most_promising(model: Model, ceiling: i128?) -> Candidate? {
  var search = Search { ceiling }
  search.explore(model, List.filled(model.size(), Choice.undecided))
  search.best
}

fn Search.explore(edit self, model: Model, take region: List<Choice>) {
  if @ceiling is some(ceiling) and least_estimate(model, region) >= ceiling { return }

  branch = region.find(:undecided) else {
    @consider(model, region.map(choice => choice is :yes))
    return
  }

  for choice in [Choice.no, Choice.yes] {
    region[branch] = choice
    @explore(model, region)
  }
}

fn Search.consider(edit self, model: Model, set: [Bool]) {
  if not model.is_open(set) { return }
  score = model.estimate(set)
  if @ceiling is some(ceiling) and score >= ceiling { return }
  @ceiling = score
  @best = Candidate { set, score }
}

fn least_estimate(model: Model, region: [Choice]) -> i128 {
  costs = model.scenarios.map(evidence => {
    evidence.cuts.map(cut => cut.least_in(region)).max() else panic("a scenario has a cut")
  })

  model.upfront.least_in(region) * model.scale + model.follow_up_score(costs)
}
