// Finds the open set with the least estimate, by branch and bound. It's given walls, such as those
// of the caller's rules, and only looks at the sets for which none is positive.
//
// A linear relaxation in floats says where to look and which cuts to combine, but only exact
// arithmetic rules a set out. The relaxation is given sums of one cut from each scenario, as it
// needs them, so its size doesn't depend on the number of scenarios.
//
// The search goes depth first, so a poor first set can leave it with little to rule out for a long
// time. It may then give up, and try again with guesses at a lower ceiling. Whatever set is best
// below a guess is the best of all, and a guess that's too low is soon ruled out.
part lemmas/search

import ./advisor { Advisor, Split }
import ./linear {
  Choice, Linear, are_twins_in, treat_alike, choice_of, clears, is_inside, is_within, mirrored,
  undecided_count,
}
import ./measure { loads_of }
import ./model { Model, mirror_is_as_good }
import ./pruning { Constraint }
import ./relaxation { Plane, Relaxation, tolerance }
import ./sketch { Sketch, most_violated_wall, plane_in }

// A region is split after this many constraints have been added for it, even if more would help.
const max_refinements = 50

// A point that's this close to a corner is tried as a set.
const corner_margin = 1e-6

// A score that's measured from much further away than this has rounding errors above the tolerance.
const max_drift = 1 << 20

// A plane's value at a point may be off by this much of its steepest slope.
const value_error = 1e-12

// If the cuts agree on the loads, the best set is usually just above the relaxation's least score,
// so a search that isn't over after this many splits does better to guess. Other problems, such as
// the depots of bench/main.stet, would lose more time to wrong guesses than they gained.
const splits_before_guessing = 16

// The first guess at a ceiling is just above the floor, and each is four times as far above it as
// the last. The ceiling itself comes after this many.
const guess_count = 7

pub data Candidate { set: List<Bool>, score: i128 }

pub spec fn is_wanted(model: Model, walls: [Linear], set: [Bool], ceiling: i128?) -> Bool {
  model.is_unsettled(set)
    and clears(set, walls)
    and if ceiling is some(limit) { model.least_score(set) < limit } else { true }
}

// How long a run may go on.
type Patience = unlimited | splits_left(Int) | gave_up

type Search {
  // Only a set that scores less than this is wanted. It falls as better ones are found.
  ceiling: i128? = none,
  best: Candidate? = none,
  patience: Patience,

  // What the relaxation has been given on the way to this region. Its ids are positions here.
  constraints: List<Constraint> = [],
  sketch: Sketch,
  advisor: Advisor,
}

// Only a split under a ceiling uses up patience, since there's nothing to guess from before that.
fn Search.count_split(edit self) {
  if @ceiling is not none and @patience is :splits_left(count) {
    @patience = if count > 1 { :splits_left(count - 1) } else { :gave_up }
  }
}

// The floats that lead the search through a region.
data Guide {
  relaxation: Relaxation,

  // The relaxation's scores are measured from this.
  origin: i128,

  // While there's a doubt, the search ignores the advisor. It decides the commitment that's
  // steepest in the doubt's plane, and starts a new guide without it.
  doubt: Doubt? = none,
}

// Why the floats are too coarse to follow in a region, and the plane that shows it.
type Doubt =
  // The point is beyond this wall, but by too little for the relaxation to tell at its steepness.
  | steep_wall(Plane)
  // The floats found no point, but this exact sum of their walls doesn't bear that out.
  | no_point(Plane)
  // This estimate puts the lowest point at the ceiling, so finer floats might rule the region out.
  | tie_with_ceiling(Plane)

fn Doubt.urgencies(self) -> List<F64> {
  match self {
    :steep_wall(plane) | :no_point(plane) | :tie_with_ceiling(plane) =>
      plane.slopes.map(slope => slope.abs())
  }
}

// What came of looking for a constraint that the relaxation's point breaks.
type Refinement = added | none_needed | stuck(Doubt)

fn Guide.room_below(self, ceiling: i128?) -> F64 {
  limit = ceiling else return 0.0
  F64(limit - @origin) - @relaxation.score()
}

// Returns the open set with the least estimate, unless there's none below the ceiling.
pub fn most_promising(model: Model, walls: [Linear], ceiling: i128?) -> Candidate? {
  claim if result is some(found) {
    is_wanted(model, walls, found.set, ceiling) and found.score == model.least_score(found.set)
  }

  claim every set: List<Bool> {
    if is_wanted(model, walls, set, ceiling) {
      result is some(found) and found.score <= model.least_score(set)
    }
  }

  var search = Search {
    patience: if loads_of(model) is none {
      :unlimited
    } else {
      :splits_left(splits_before_guessing)
    },
    sketch: Sketch.new(model),
    advisor: Advisor.new(model, walls),
  }

  first = search.run(model, walls, ceiling)
  if search.patience is not :gave_up { return first }

  search.patience = :unlimited
  to_beat = first?.score else ceiling
  if to_beat is some(score) {
    for guess in search.guesses_below(score, model, walls) {
      if search.run(model, walls, guess) is some(found) { return found }
    }
  }

  search.run(model, walls, to_beat) else first
}

// Searches all the sets from the start. It returns the best one that it finds below the ceiling,
// which is the best that there is unless it gives up.
fn Search.run(edit self, model: Model, walls: [Linear], ceiling: i128?) -> Candidate? {
  claim if old @patience is :unlimited { @patience is :unlimited }
  claim if result is some(found) {
    is_wanted(model, walls, found.set, ceiling) and found.score == model.least_score(found.set)
  }

  claim every set: List<Bool> {
    if is_wanted(model, walls, set, ceiling) and @patience is not :gave_up {
      result is some(found) and found.score <= model.least_score(set)
    }
  }

  (@ceiling, @best, @constraints) = (ceiling, none, [])
  everything = List.filled(model.size(), Choice.undecided)
  guide = @new_guide(model, walls, everything)
  var in_force = copy walls
  @explore(model, edit in_force, everything, guide, model.size())
  @best
}

// Returns rising guesses between the relaxation's least score and a ceiling. It leaves out any that
// the floats couldn't tell from that score, since the search would be without a guide.
fn Search.guesses_below(edit self, ceiling: i128, model: Model, walls: [Linear]) -> List<i128> {
  claim every guess in result { guess <= ceiling }

  (@ceiling, @constraints) = (none, [])
  var everything = List.filled(model.size(), Choice.undecided)
  var guide = @new_guide(model, walls, everything)
  _ = @narrow(model, walls, edit everything, edit guide)
  floor = guide.origin + (pruning.to_wide(guide.relaxation.score()) else return [])

  var guesses = List<i128>()
  for left in reverse 1..=guess_count {
    rise = (ceiling - floor) / 4.pow(left)
    if rise > 0 and F64(rise) > guide.relaxation.blur() { guesses.push(floor + rise) }
  }

  guesses
}

// Starts a relaxation from the estimate at the middle of a region.
fn Search.new_guide(edit self, model: Model, walls: [Linear], region: [Choice]) -> Guide {
  proved require are_valid(@constraints, model, walls)
  claim are_valid(@constraints, model, walls) and @has_only_added_to(old self)

  middle = region.map(choice => match choice {
    :no => 0.0
    :yes => 1.0
    :undecided => 0.5
  })

  linear = estimate_near(model, @sketch, middle)
  origin = @ceiling else linear.least_in(region)
  relaxation = Relaxation.new(@constraints.size, plane_in(region, linear, origin))
  @constraints.push(Constraint { kind: :estimate, linear })
  Guide { relaxation, origin }
}

fn estimate_near(model: Model, sketch: Sketch, point: [F64]) -> Linear {
  claim every set: List<Bool> { result.value(set) <= model.least_score(set) }

  highest = sketch.highest_cuts(point)
  model.underestimate(highest.cuts, highest.worst_scenario)
}

// Narrows and splits a region until none of it is left, or the search gives up. It may split on
// measures up to measures_left levels deep.
fn Search.explore(
  edit self,
  model: Model,
  edit walls: List<Linear>,
  take region: List<Choice>,
  take guide: Guide,
  measures_left: Size,
) {
  proved require are_valid(@constraints, model, walls) and region.size == model.size()
  decreases (undecided_count(region) + measures_left, 1)
  claim terminates
  claim walls == old walls and @has_come_back_to(old self, model, walls)
  claim every set: List<Bool> {
    if is_inside(set, old region) and @patience is not :gave_up {
      not is_wanted(model, walls, set, @ceiling)
    }
  }

  inherited = @constraints.size
  while @patience is not :gave_up and @narrow(model, walls, edit region, edit guide) {
    // The constraints stay valid, and no wanted set leaves the region without being considered.
    invariant are_valid(@constraints, model, walls) and @follows(old self, model, walls)
    invariant walls == old walls and (old @constraints).is_prefix_of(@constraints)
    invariant @patience is :gave_up or keeps_wanted(model, walls, old region, region, @ceiling)
    decreases undecided_count(region)

    @count_split()
    point = guide.relaxation.point()
    if measures_left > 0
        and guide.doubt is none
        and @advisor.split(guide.relaxation, region, guide.room_below(@ceiling)) is some(split) {
      @split_on_measure(model, edit walls, region, guide, point, split, measures_left)
      break
    }

    urgencies = match guide.doubt {
      some(doubt) => doubt.urgencies()
      none => @advisor.urgencies(guide.relaxation, region, point)
    }

    branch = most_urgent(region, urgencies) else {
      // Every choice is decided, so the region is just one set.
      @consider(model, walls, region.map(choice => choice is :yes))
      break
    }

    @split_on_commitment(model, edit walls, edit region, edit guide, point, branch, measures_left)
  }

  @constraints.truncate(inherited)
}

// Explores both sides of a split. Each side is one more wall, for as long as it's explored.
fn Search.split_on_measure(
  edit self,
  model: Model,
  edit walls: List<Linear>,
  take region: List<Choice>,
  take guide: Guide,
  point: [F64],
  split: Split,
  measures_left: Size,
) {
  proved require are_valid(@constraints, model, walls) and region.size == model.size()
  proved require split.leaves_no_set_out() and measures_left > 0
  decreases (undecided_count(region) + measures_left, 0)
  claim walls == old walls and @has_come_back_to(old self, model, walls)
  claim every set: List<Bool> {
    if is_inside(set, old region) and @patience is not :gave_up {
      not is_wanted(model, walls, set, @ceiling)
    }
  }

  guide.relaxation.drop_loose_planes()
  walls.push(split.nearer)

  // allow(deep-input): each level uses up a measure, and there's one for each commitment.
  @explore(model, edit walls, copy region, copy guide, measures_left - 1)
  if @ceiling is none { @advisor.note_dead_end(point) }
  walls[walls.size - 1] = split.further
  @explore(model, edit walls, region, guide, measures_left - 1)
  _ = walls.pop()
}

// Explores the half of a region in which the branch is decided one way, and leaves the caller the
// rest.
fn Search.split_on_commitment(
  edit self,
  model: Model,
  edit walls: List<Linear>,
  edit region: [Choice],
  edit guide: Guide,
  point: [F64],
  branch: Size,
  measures_left: Size,
) {
  proved require are_valid(@constraints, model, walls) and region.size == model.size()
  proved require branch < region.size and region[branch] is :undecided
  decreases (undecided_count(region) + measures_left, 0)
  claim walls == old walls and @has_come_back_to(old self, model, walls)
  claim undecided_count(region) < undecided_count(old region)
  claim @patience is :gave_up or keeps_wanted(model, walls, old region, region, @ceiling)

  is_corner = point.all(value => distance_from_whole(value) < corner_margin)
  if is_corner { @consider(model, walls, point.map(value => value > 0.5)) }

  // The half that's nearer the point goes first, as it's likelier to lower the ceiling. But a
  // corner has just been tried, and following it would recurse once for each commitment.
  is_made = (point[branch] > 0.5) != is_corner
  var half = copy region
  half[branch] = choice_of(is_made)
  guide.relaxation.drop_loose_planes()

  // allow(deep-input): each level decides at least one more commitment.
  @explore(model, edit walls, half, copy guide, measures_left)
  if @ceiling is none { @advisor.note_dead_end(point) }
  exclude_half(model, walls, edit region, half, branch, is_made)
}

// Leaves out of a region the half that has been explored, in which the branch is decided one way.
// Its twins can be decided the other way too: a set that decides a twin as that half decides the
// branch has a mirror image there, which is just as good unless it's been reported. Without this, a
// row of identical capacities would take exponential time.
fn exclude_half(
  model: Model,
  walls: [Linear],
  edit region: [Choice],
  half: [Choice],
  branch: Size,
  is_made: Bool,
) {
  proved require region.size == model.size() and branch < region.size
  proved require half == region.with_item_at(branch, choice_of(is_made))
  spec whole = old region
  claim if whole[branch] is :undecided { undecided_count(region) < undecided_count(whole) }
  claim every set: List<Bool> {
    if is_wanted(model, walls, set, none) and is_inside(set, whole) and not is_inside(set, region) {
      has_equal_in(half, set, model, walls)
    }
  } by {
    excluded_set_has_an_equal(model, walls, whole, region, branch, is_made, set)
  }

  region[branch] = choice_of(not is_made)
  var twins = List<Size>()
  for i, choice in half {
    if choice is :undecided and model.are_twins(branch, i) and are_twins_in(walls, branch, i) {
      twins.push(i)
    }
  }

  if twins.is_empty() or model.has_report_in(half) { return }
  for twin in twins {
    invariant decides_only_twins(model, walls, whole, region, branch, is_made)

    region[twin] = choice_of(not is_made)
  }
}

// Solves the relaxation, and shrinks the region by what that shows. Returns false if the region has
// no set that's wanted.
fn Search.narrow(
  edit self,
  model: Model,
  walls: [Linear],
  edit region: [Choice],
  edit guide: Guide,
) -> Bool {
  proved require are_valid(@constraints, model, walls)
  claim are_valid(@constraints, model, walls) and @has_only_added_to(old self)
  claim undecided_count(region) <= undecided_count(old region)
  claim every set: List<Bool> {
    if is_inside(set, old region) and is_wanted(model, walls, set, @ceiling) {
      result and is_inside(set, region)
    }
  }

  has_drifted = @ceiling is some(ceiling) and (ceiling - guide.origin).abs() > max_drift
  if has_drifted or guide.doubt is not none { guide = @new_guide(model, walls, region) }

  for _ in 0..max_refinements {
    answer = guide.relaxation.solve(region)

    // If no point clears the walls, any weight on an estimate is a rounding error.
    ceiling = if answer.is_feasible { @ceiling } else { none }
    combined = pruning.combine(region, @constraints, answer.multipliers, ceiling)
    if not pruning.narrow(edit region, combined) { return false }
    if not answer.is_feasible {
      guide.doubt = :no_point(plane_in(region, combined))
      break
    }

    match @refine(model, walls, region, edit guide) {
      :added => continue
      :none_needed => break
      :stuck(doubt) => guide.doubt = doubt
    }

    // The region's best sets may only tie with the ceiling, which takes finer multipliers to show.
    finer = guide.relaxation.corrected_multipliers(plane_in(region, combined))
    return pruning.narrow(edit region, pruning.combine(region, @constraints, finer, ceiling))
  }

  true
}

// Gives the relaxation a constraint that its point breaks, if one is worth adding.
fn Search.refine(
  edit self,
  model: Model,
  walls: [Linear],
  region: [Choice],
  edit guide: Guide,
) -> Refinement {
  proved require are_valid(@constraints, model, walls)
  claim are_valid(@constraints, model, walls) and @has_only_added_to(old self)

  point = guide.relaxation.point()
  if most_violated_wall(walls, region, point) is some(at) {
    return @add_wall(walls[at], region, edit guide)
  }

  if @sketch.most_violated_failure_cut(point) is some(id) {
    return @add_wall(model.scenarios[id.scenario].failure_cuts[id.position], region, edit guide)
  }

  linear = estimate_near(model, @sketch, point)
  plane = plane_in(region, linear, guide.origin)
  value = plane.at(point)

  // If the point is really below the ceiling, no constraint could rule the region out. That takes a
  // whole unit, as near as the floats can tell, and more than their error.
  error = value_error * plane.steepness()
  margin = max(1.0 - error, error)
  if @ceiling is some(ceiling) and value <= F64(ceiling - guide.origin) - margin {
    return :none_needed
  }

  if value - guide.relaxation.score() <= tolerance * plane.steepness() {
    return if @ceiling is none { :none_needed } else { :stuck(:tie_with_ceiling(plane)) }
  }

  guide.relaxation.add_estimate(@constraints.size, plane)
  @constraints.push(Constraint { kind: :estimate, linear })
  :added
}

// Gives the relaxation a wall that its point is beyond, unless that's by too little for it to tell.
fn Search.add_wall(edit self, linear: Linear, region: [Choice], edit guide: Guide) -> Refinement {
  plane = plane_in(region, linear)
  if plane.at(guide.relaxation.point()) <= tolerance * plane.steepness() {
    return :stuck(:steep_wall(plane))
  }

  guide.relaxation.add_wall(@constraints.size, plane)
  @constraints.push(Constraint { kind: :wall, linear })
  :added
}

fn Search.consider(edit self, model: Model, walls: [Linear], set: [Bool]) {
  require set.size == model.size()
  claim @constraints == old @constraints and @follows(old self, model, walls)
  claim not is_wanted(model, walls, set, @ceiling)

  if not is_within(set, walls) or not model.is_open(set) { return }
  score = model.estimate(set)
  if @ceiling is some(ceiling) and score >= ceiling { return }
  @ceiling = score
  @best = Candidate { set, score }
  @advisor.forget_dead_ends()
}

// Returns the undecided commitment with the greatest urgency.
fn most_urgent(region: [Choice], urgencies: [F64]) -> Size? {
  claim if result is some(i) {
    i < region.size and region[i] is :undecided
  } else {
    not region.has(:undecided)
  }

  var found: Size? = none
  for i, choice in region {
    if choice is not :undecided { continue }
    if found is some(other) and urgencies[other] >= urgencies[i] { continue }
    found = i
  }

  found
}

fn distance_from_whole(fraction: F64) -> F64 { min(fraction, 1.0 - fraction) }
