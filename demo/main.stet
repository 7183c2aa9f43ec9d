// A town reserves power plants for the winter, before it knows what the winter will be like. Each
// reservation has a fee, and afterward the town pays for the power that it draws.
import recourse { Cut, Objective, Outcome, Planner, Problem, Recommendation }

data Plant { name: Text, fee: Int, capacity: Int, price: Int }
data Winter { name: Text, chance: u32, demand: Int, outage: Text? = none }

// These are in order of price, which is the order in which the town draws on them.
const plants: List<Plant> = [
  Plant { name: "wind", fee: 700, capacity: 60, price: 1 },
  Plant { name: "hydro", fee: 1500, capacity: 50, price: 4 },
  Plant { name: "biomass", fee: 1300, capacity: 40, price: 15 },
  Plant { name: "gas", fee: 900, capacity: 80, price: 30 },
  Plant { name: "import", fee: 400, capacity: 50, price: 60 },
  Plant { name: "diesel", fee: 150, capacity: 40, price: 110 },
]

const winters: List<Winter> = [
  Winter { name: "mild", chance: 55, demand: 90 },
  Winter { name: "cold", chance: 25, demand: 150 },
  Winter { name: "dry", chance: 15, demand: 110, outage: "hydro" },
  Winter { name: "cold and still", chance: 5, demand: 160, outage: "wind" },
]

fn Winter.capacity_of(self, plant: Plant) -> Int {
  if @outage == plant.name { 0 } else { plant.capacity }
}

// The solver for one scenario. It draws on the cheapest reserved plants until demand is met.
fn dispatch(reserved: [Bool], winter: Winter) -> Outcome {
  var unmet = winter.demand, cost = 0
  for i, plant in plants {
    if not reserved[i] { continue }
    drawn = min(unmet, winter.capacity_of(plant))
    cost += drawn * plant.price
    unmet -= drawn
    if unmet == 0 { return :solved(cost, cut_at_price(plant.price, winter)) }
  }

  // Any set fails whose capacity is less than the demand.
  :failed(Cut { constant: winter.demand, slopes: plants.map(plant => -winter.capacity_of(plant)) })
}

// Whatever is reserved, the town pays at least this price for all its demand, less what each
// cheaper plant saves by running at full capacity. At the price of the last plant used, that's
// exact.
fn cut_at_price(price: Int, winter: Winter) -> Cut {
  Cut {
    constant: price * winter.demand,
    slopes: plants.map(plant => -winter.capacity_of(plant) * max(price - plant.price, 0)),
  }
}

fn names_of(reserved: [Bool]) -> Text {
  var names = List<Text>()
  for i, plant in plants {
    if reserved[i] { names.push(plant.name) }
  }

  names.join(", ")
}

fn print_recommendation(best: Recommendation) {
  Console.print("  Reserve {names_of(best.commitments)} for {best.upfront_cost}, and then pay:")
  for i, winter in winters {
    Console.print("    {best.scenario_costs[i]} if it's {winter.name}")
  }
}

fn plan(objective: Objective) {
  var planner = Planner.new(Problem {
    upfront_costs: plants.map(plant => plant.fee),
    scenario_count: winters.size,
    objective,
  })

  // One call of solve would do. This goes a proposal at a time, to show the two sides closing in.
  loop {
    progress = planner.solve((reserved, i) => dispatch(reserved, winters[i]), max_proposals: 1)
    if progress.best is some(best) {
      Console.print("  {best.lower_bound} <= least cost <= {best.cost}")
      if best.gap == 0 { return print_recommendation(best) }
    } else if progress.proposal is none {
      return Console.print("  No reservations are enough for every winter.")
    }
  }
}

fn main() {
  Console.print("On average:")
  plan(:weighted_average(winters.map(winter => winter.chance)))
  Console.print("In the worst case:")
  plan(:worst_case)
}
