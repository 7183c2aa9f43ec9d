// Times the planner on choosing which depots to open, before it's known where customers will be.
// Its arguments are the numbers of depots and scenarios.
import random
import recourse { Cut, Objective, Outcome, Planner, Problem }

const customers_per_scenario = 20

// What it costs to serve a customer with no depot.
const courier_cost = 2000

data Point { x: Int, y: Int }

// A scenario holds each customer's distance from each depot.
data Scenario { distances: List<List<Int>> }

fn point_near(edit rng: random.Rng, center: Point, reach: Int) -> Point {
  Point { x: center.x + rng.between(-reach, reach), y: center.y + rng.between(-reach, reach) }
}

fn anywhere(edit rng: random.Rng) -> Point { point_near(edit rng, Point { x: 0, y: 0 }, 500) }

fn distance(a: Point, b: Point) -> Int { ((a.x - b.x).pow(2) + (a.y - b.y).pow(2)).isqrt() }

fn random_scenario(edit rng: random.Rng, depots: [Point]) -> Scenario {
  center = anywhere(edit rng)
  customers = List.filled_by(customers_per_scenario, _ => point_near(edit rng, center, 300))
  Scenario { distances: customers.map(customer => depots.map(depot => distance(customer, depot))) }
}

// Each customer uses the nearest open depot. Opening another saves at most how much nearer it is.
fn serve(open: [Bool], scenario: Scenario) -> Outcome {
  var cut = Cut { constant: 0, slopes: List.filled(open.size, 0) }
  for distances in scenario.distances {
    var nearest = courier_cost
    for depot, length in distances {
      if open[depot] { nearest = min(nearest, length) }
    }

    cut.constant += nearest
    for depot, length in distances { cut.slopes[depot] -= max(nearest - length, 0) }
  }

  :solved(cut.constant, cut)
}

fn time_planner(depot_count: Size, scenario_count: Size, objective: Objective) {
  var rng = random.new(1)
  depots = List.filled_by(depot_count, _ => anywhere(edit rng))
  upfront_costs = List.filled_by(depot_count, _ => rng.between(300, 600))
  scenarios = List.filled_by(scenario_count, _ => random_scenario(edit rng, depots))

  start = Clock.monotonic()
  var planner = Planner.new(Problem { upfront_costs, scenario_count, objective }), calls = 0
  progress = planner.solve((open, scenario) => {
    calls += 1
    serve(open, scenarios[scenario])
  })

  best = progress.best else panic("no set of depots fails")
  elapsed = Clock.monotonic() - start
  Console.print("{objective}: cost {best.cost}, {calls / scenario_count} proposals, {elapsed}")
}

fn main() -> u8 {
  counts = Env.args().map(argument => Size.of(try argument.to_int()))
  [some(depot_count), some(scenario_count)] = counts else {
    Log.line("usage: bench DEPOTS SCENARIOS")
    return 2
  }

  time_planner(depot_count, scenario_count, :average)
  time_planner(depot_count, scenario_count, :worst_case)
  0
}
