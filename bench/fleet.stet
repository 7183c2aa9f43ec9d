// The README's problem, for any trucks. The tests share it with bench/price_lists.stet, which is a
// built program, and so can't import a .tests file.
import recourse { Cut, Objective, Outcome, Planner, Problem, Rule }

// A solver may give no cut with a failure, and perhaps only weak ones with its costs.
pub type Solver = thorough | terse | weak

pub data Fleet {
  fees: List<Int>,
  tons: List<Int>,
  demands: List<Int>,
  objective: Objective = :average,

  // What each ton that's left over costs.
  penalty: Int = 9,

  // A booking that carries less than this fails.
  least_tons: Int = 0,
  budget: Int? = none,
  most_trucks: Int? = none,

  // Each of these is named by its position. The table of least costs knows nothing of them.
  other_rules: List<Rule> = [],
  solver: Solver = :thorough,
}

pub fn Fleet.planner(self) -> Planner {
  var planner = Planner.new(Problem {
    upfront_costs: @fees,
    scenario_count: @demands.size,
    objective: @objective,
  })

  if @budget is some(most) { planner.add_rule("budget", :budget(most)) }
  if @most_trucks is some(most) {
    planner.add_rule("few", :count(List.filled_by(@fees.size, i => i), :at_most(most)))
  }

  for at, rule in @other_rules { planner.add_rule("{at}", rule) }
  planner
}

pub fn Fleet.follow_up(self, booked: [Bool], scenario: Size) -> Outcome {
  carried = booked_total(@tons, booked)
  if carried < @least_tons {
    if @solver is not :thorough { return :failed(none) }
    return :failed(Cut { constant: @least_tons, slopes: @tons.map(each => -each) })
  }

  demand = @demands[scenario]
  if carried >= demand {
    return :solved(0, Cut { constant: 0, slopes: @tons.map(_ => 0) })
  }

  cost = @penalty * (demand - carried)
  if @solver is :weak {
    return :solved(cost, Cut {
      constant: cost,
      slopes: booked.map(is_booked => if is_booked { 0 } else { -cost }),
    })
  }

  :solved(cost, Cut { constant: @penalty * demand, slopes: @tons.map(each => -@penalty * each) })
}

fn booked_total(amounts: [Int], booked: [Bool]) -> Int {
  var total = 0
  for truck, is_booked in booked {
    if is_booked { total += amounts[truck] }
  }

  total
}

// The rest says what the planner should find, so it mustn't call the package's code.

pub fn Fleet.cost_of(self, booked: [Bool]) -> i128 {
  booked_total(@fees, booked) + @cost_later(booked_total(@tons, booked))
}

// Works out the least cost from a table of the least fee for each total of tons. If the number of
// trucks is limited, the table has a row for each number.
pub fn Fleet.least_cost(self) -> i128? {
  row_step = Int(@most_trucks is not none)
  blank_row: List<Int?> = List.filled(@tons.sum() + 1, none)
  var least_fees = List.filled((@most_trucks else 0) + 1, blank_row), most_carried = 0
  least_fees[0][0] = 0
  for truck, its_tons in @tons {
    // Going backward, a truck is never added to a booking that already has it.
    for row in reverse row_step..least_fees.size {
      for carried in reverse 0..=most_carried {
        fee = @fees[truck] + (least_fees[row - row_step][carried] else continue)
        edit least = least_fees[row][carried + its_tons]
        least = min(fee, least else fee)
      }
    }

    most_carried += its_tons
  }

  var costs = List<i128>()
  for row in least_fees {
    for carried in @least_tons..row.size {
      fee = row[carried] else continue
      if fee <= (@budget else fee) { costs.push(fee + @cost_later(carried)) }
    }
  }

  costs.min()
}

fn Fleet.cost_later(self, carried: Int) -> i128 {
  costs = @demands.map(demand => i128(@penalty) * max(demand - carried, 0))
  match @objective {
    :average => costs.sum() / costs.size
    :weighted_average(weights) => List.filled_by(costs.size, at => costs[at] * weights[at]).sum()
      / weights.sum(each => Int(each))
    :worst_case => costs.max() else panic("there's a demand")
  }
}
