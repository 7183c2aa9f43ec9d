// A linear program in which commitments may be fractions, solved by the dual simplex method.
//
// It minimizes a score that has to be at least each of its estimates, at a point where none of its
// walls is positive. It works in floats, so its answers are only advice. An error here can slow the
// search, but can't change the least score that it finds.
import math
import ./linear { Choice }

// Every variable is scaled to be of about size 1, so one tolerance serves for all.
pub const tolerance = 1e-9

// Ties and rounding can make the method cycle. It gives up after this many pivots per variable.
const pivots_per_variable = 10

// A linear function of a point, which has a fraction for each commitment.
pub data Plane { constant: F64, slopes: List<F64> }

pub fn Plane.at(self, point: [F64]) -> F64 { @constant + math.dot(@slopes, point) }

pub fn Plane.steepness(self) -> F64 { steepness_of(@slopes) }

fn steepness_of(slopes: [F64]) -> F64 {
  var steepest = 1.0
  for slope in slopes { steepest = max(steepest, slope.abs()) }
  steepest
}

// How much one plane contributes to an answer. Its id is the one that it was added with. The
// correction is added once the weight has been scaled to a whole number.
pub data Multiplier { id: Size, weight: F64, correction: F64 = 0.0 }

// The multipliers show why the score can't be lower, or else why no point clears the walls.
pub data Answer { is_feasible: Bool, multipliers: List<Multiplier> }

// A slack is how far a plane is below its limit, divided by the plane's steepness.
data Slack { id: Size, steepness: F64 }
type Variable = score | commitment(Size) | slack(Slack)

// A nonbasic variable, which rests at one of its bounds.
data Column { variable: Variable, value: F64 }

// A basic variable, and the rate at which it changes with each column.
data Row { variable: Variable, value: F64, rates: List<F64> }

pub type Relaxation { objective: Row, rows: List<Row>, columns: List<Column> }

// Starts from one estimate, at the corner where that's lowest.
pub fn Relaxation.new(id: Size, estimate: Plane) -> Relaxation {
  corner = estimate.slopes.map(slope => if slope < 0.0 { 1.0 } else { 0.0 })
  steepness = estimate.steepness()
  var columns =
    List.filled_by(corner.size, i => Column { variable: :commitment(i), value: corner[i] })
  columns.push(Column { variable: :slack(Slack { id, steepness }), value: 0.0 })
  rates = estimate.slopes + [steepness]
  Relaxation {
    objective: Row { variable: :score, value: estimate.at(corner), rates },
    rows: [],
    columns,
  }
}

pub fn Relaxation.score(self) -> F64 { @objective.value }

// A change in the score that's no more than this may be only rounding.
pub fn Relaxation.blur(self) -> F64 { tolerance * steepness_of(@objective.rates) }

// A fraction that's all but whole is made so, or a huge slope would magnify its rounding error.
pub fn Relaxation.point(self) -> List<F64> {
  var point = List.filled(@columns.size - 1, 0.0)
  for column in @columns {
    if column.variable is :commitment(i) { point[i] = column.value }
  }

  for row in @rows {
    :commitment(i) = row.variable else continue
    whole = row.value.round()
    point[i] = if (row.value - whole).abs() <= tolerance { whole } else { row.value }
  }

  point
}

// Requires the score to be at least this plane.
pub fn Relaxation.add_estimate(edit self, id: Size, estimate: Plane) {
  var row = @slack_row(id, estimate)
  row.add_scaled(@objective, 1.0 / estimate.steepness())
  @rows.push(row)
}

// Requires this plane to be at most 0.
pub fn Relaxation.add_wall(edit self, id: Size, wall: Plane) { @rows.push(@slack_row(id, wall)) }

// Returns how far a plane is below 0, in terms of the columns.
fn Relaxation.slack_row(self, id: Size, plane: Plane) -> Row {
  steepness = plane.steepness()
  rates = List.filled(@columns.size, 0.0)
  var slack = Row {
    variable: :slack(Slack { id, steepness }),
    value: -plane.constant / steepness,
    rates,
  }

  for at, column in @columns {
    :commitment(i) = column.variable else continue
    slack.rates[at] = -plane.slopes[i] / steepness
    slack.value += slack.rates[at] * column.value
  }

  for row in @rows {
    if row.variable is :commitment(i) { slack.add_scaled(row, -plane.slopes[i] / steepness) }
  }

  slack
}

// Forgets the planes that the point doesn't rest on, so that pivots and copies stay cheap.
pub fn Relaxation.drop_loose_planes(edit self) {
  @rows.retain(row => row.variable is :commitment(_))
}

// Moves to the lowest point in a region, which has to be inside that of the last call.
pub fn Relaxation.solve(edit self, region: [Choice]) -> Answer {
  for at in 0..@columns.size {
    (low, high) = @columns[at].variable.bounds(region)
    @move_column(at, @columns[at].value.clamp(low, high))
  }

  for _ in 0..pivots_per_variable * (@rows.size + @columns.size) {
    (leaving, bound) = @most_violated_row(region) else break
    (entering, _) = @entering_column(@rows[leaving], bound, region)
      else return Answer { is_feasible: false, multipliers: @multipliers_of(@rows[leaving]) }

    @pivot(leaving, entering)
    @move_column(entering, bound)
  }

  Answer { is_feasible: true, multipliers: @multipliers_of(@objective) }
}

// Returns the lowest point's multipliers, given what they added up to in exact arithmetic. That sum
// should be level along the commitments that are between their bounds, and the corrections cancel
// the rounding errors that tilt it. They double the digits that the multipliers are good for.
pub fn Relaxation.corrected_multipliers(self, sum: Plane) -> List<Multiplier> {
  (tilt, steepness) = (@slack_row(0, sum), sum.steepness())
  var multipliers = List<Multiplier>()
  for at, column in @columns {
    :slack(slack) = column.variable else continue
    correction = -tilt.rates[at] * steepness / slack.steepness
    multipliers.push(Multiplier { ..slack.multiplier(@objective.rates[at]), correction })
  }

  multipliers
}

// Says how much it would tell to decide each commitment, by what its two choices add to the score.
// Its fraction alone wouldn't do, since a millionth of a huge capacity may meet a demand.
pub fn Relaxation.urgencies(self, region: [Choice]) -> List<F64> {
  var urgencies = List.filled(region.size, 0.0)
  for row in @rows {
    if row.variable is :commitment(i) and 0.0 < row.value < 1.0 {
      // Even a fraction that costs nothing either way comes before a whole number.
      urgencies[i] = max(@least_rise(row, 0.0, region) + @least_rise(row, 1.0, region), tolerance)
    }
  }

  urgencies
}

// Says the same of deciding which side of its fractional value a whole-numbered plane is on.
pub fn Relaxation.urgency_of(self, plane: Plane, region: [Choice]) -> F64 {
  row = @slack_row(0, plane)
  max(
    @least_rise(row, row.value.floor(), region) + @least_rise(row, row.value.ceil(), region),
    tolerance,
  )
}

// Whether deciding some commitment is sure to add more than this to the score, either way.
pub fn Relaxation.has_choice_worth(self, rise: F64, region: [Choice]) -> Bool {
  @rows.any(row => {
    row.variable is :commitment(_) and 0.0 < row.value < 1.0 and @sure_rise(row, 1.0, region) > rise
  })
}

// Returns what's sure to be added by moving a plane to a whole number, whether up or down.
pub fn Relaxation.sure_rise_of(self, plane: Plane, region: [Choice]) -> F64 {
  @sure_rise(@slack_row(0, plane), 1.0 / plane.steepness(), region)
}

// How much the score has to rise for a row to reach a multiple of a unit, or 0 if that may be only
// rounding.
fn Relaxation.sure_rise(self, row: Row, unit: F64, region: [Choice]) -> F64 {
  below = (row.value / unit).floor() * unit
  rise = min(@least_rise(row, below, region), @least_rise(row, below + unit, region))
  if rise > @blur() { rise } else { 0.0 }
}

// How much the score has to rise for a row to reach a bound.
fn Relaxation.least_rise(self, row: Row, bound: F64, region: [Choice]) -> F64 {
  (_, price) = @entering_column(row, bound, region) else return F64.infinity()
  price * (row.value - bound).abs()
}

fn Variable.bounds(self, region: [Choice]) -> (F64, F64) {
  match self {
    :score => (-F64.infinity(), F64.infinity())
    :slack(_) => (0.0, F64.infinity())
    :commitment(i) => match region[i] {
      :no => (0.0, 0.0)
      :yes => (1.0, 1.0)
      :undecided => (0.0, 1.0)
    }
  }
}

// Returns the position of the row that's furthest out of bounds, and the bound that it crosses.
fn Relaxation.most_violated_row(self, region: [Choice]) -> (Size, F64)? {
  var found: (Size, F64)? = none, furthest = tolerance
  for at, row in @rows {
    (low, high) = row.variable.bounds(region)
    bound = row.value.clamp(low, high)
    distance = (row.value - bound).abs()
    if distance > furthest { (found, furthest) = ((at, bound), distance) }
  }

  found
}

// Returns the column that moves a row toward its bound for the least rise in the score, and that
// rise for each unit moved. Of two that tie, the one with the larger rate is the more stable pivot.
fn Relaxation.entering_column(self, row: Row, bound: F64, region: [Choice]) -> (Size, F64)? {
  toward_bound = if bound > row.value { 1.0 } else { -1.0 }
  var found: Size? = none, least_price = F64.infinity(), its_gain = 0.0
  for at, column in @columns {
    (low, high) = column.variable.bounds(region)
    direction = if column.value == high { -1.0 } else { 1.0 }
    gain = row.rates[at] * direction * toward_bound
    if low == high or gain <= tolerance { continue }

    price = max(@objective.rates[at] * direction, 0.0) / gain
    if price < least_price or (price == least_price and gain > its_gain) {
      (found, least_price, its_gain) = (at, price, gain)
    }
  }

  (try found, least_price)
}

// Swaps a row's variable with a column's, without moving the point.
fn Relaxation.pivot(edit self, leaving: Size, entering: Size) {
  var row = @rows.swap_remove(leaving)
  factor = -1.0 / replace(edit row.rates[entering], -1.0)
  for edit rate in row.rates { rate *= factor }
  swap(edit row.variable, edit @columns[entering].variable)
  swap(edit row.value, edit @columns[entering].value)

  @objective.substitute(entering, row.rates)
  for edit other in @rows { other.substitute(entering, row.rates) }
  @rows.push(row)
}

fn Relaxation.move_column(edit self, at: Size, value: F64) {
  step = value - replace(edit @columns[at].value, value)
  if step == 0.0 { return }
  @objective.value += @objective.rates[at] * step
  for edit row in @rows { row.value += row.rates[at] * step }
}

// Returns the planes that a row is a combination of.
fn Relaxation.multipliers_of(self, row: Row) -> List<Multiplier> {
  var multipliers = List<Multiplier>()
  if row.variable is :slack(slack) { multipliers.push(slack.multiplier(1.0)) }
  for at, column in @columns {
    if column.variable is :slack(slack) { multipliers.push(slack.multiplier(row.rates[at])) }
  }

  multipliers
}

fn Slack.multiplier(self, rate: F64) -> Multiplier {
  Multiplier { id: @id, weight: rate.abs() / @steepness }
}

fn Row.add_scaled(edit self, other: Row, factor: F64) {
  @value += other.value * factor
  add_multiple(edit @rates, other.rates, factor)
}

// Replaces the variable that was in a column with its rates in terms of the new columns.
fn Row.substitute(edit self, column: Size, rates: [F64]) {
  factor = replace(edit @rates[column], 0.0)
  add_multiple(edit @rates, rates, factor)
}

simd fn add_multiple(edit totals: [F64], terms: [F64], factor: F64) {
  require totals.size == terms.size

  for i in 0..totals.size { totals[i] += terms[i] * factor }
}
