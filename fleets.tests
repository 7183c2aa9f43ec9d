// The README's problem with fleets that are far too large to enumerate, but are easy. The proofs
// don't say how long a search takes, so these tests fail by running out of time.
import ./helpers { value_of }
import ./recourse { Cut, Objective, Outcome, Planner, Problem, Recommendation }

type Fleet {
  fees: List<Int>,
  tons: List<Int>,
  demands: List<Int>,
  objective: Objective = :average,

  // What each ton that's left over costs.
  penalty: Int = 9,

  // A booking that carries less than this fails.
  least_tons: Int = 0,
}

fn Fleet.follow_up(self, booked: [Bool], scenario: Size) -> Outcome {
  carried = Int(value_of(Cut { constant: 0, slopes: @tons }, booked))
  if carried < @least_tons {
    return :failed(Cut { constant: @least_tons, slopes: @tons.map(each => -each) })
  }

  demand = @demands[scenario]
  if carried >= demand {
    return :solved(0, Cut { constant: 0, slopes: @tons.map(_ => 0) })
  }

  cut = Cut { constant: @penalty * demand, slopes: @tons.map(each => -@penalty * each) }
  :solved(@penalty * (demand - carried), cut)
}

fn Fleet.planner(self) -> Planner {
  Planner.new(Problem {
    upfront_costs: @fees,
    scenario_count: @demands.size,
    objective: @objective,
  })
}

// Carries a search on to its end.
fn Fleet.finish(self, edit planner: Planner) -> Recommendation {
  progress = planner.solve((booked, scenario) => @follow_up(booked, scenario))
  best = progress.best else panic("some booking works")
  expect progress.proposal is none and best.gap == 0
  best
}

fn Fleet.best(self) -> Recommendation {
  var planner = @planner()
  @finish(edit planner)
}

test "a hundred trucks of one size are booked from the cheapest up" {
  fees = List.filled_by(100, i => 100 + i)
  best = Fleet { fees, tons: List.filled(100, 35), demands: [2120] }.best()
  expect best.commitments == List.filled_by(100, i => i <= 60)
  expect best.cost == 7930 and best.scenario_costs == [0]
}

test "thirty trucks at one fee meet a demand that has to be met" {
  tons = List.filled_by(30, i => 300 + i)
  expect Fleet { fees: List.filled(30, 150), tons, demands: [0], least_tons: 4720 }.best().cost
    == 2250
}

test "three thousand identical trucks meet a demand that isn't a whole number of loads" {
  fleet = Fleet { fees: List.filled(3000, 150), tons: List.filled(3000, 35), demands: [52_510] }
  expect fleet.best().cost == 225_090
}
