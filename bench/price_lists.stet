// Times the built planner on fleets that are drawn from price lists. A test only fails once it has
// run for 30 s, so it wouldn't notice one of these becoming a hundred times slower.
import random
import recourse { Rule }
import ./fleet { Fleet }

const fleets_of_each_kind = 120

// These leave room for a machine that's several times slower.
const slowest_allowed = 2s
const average_allowed = 100ms

type Pricing = own_rates | discount_for_size | nearly_one_rate | four_sizes
type Twist = plain | budget | worst_case | few_trucks | usual_rules | new_prices

data Fault { what: Text }
data Truck { tons: Int, fee: Int }

// At nearly one rate, a fleet can come close to the puzzles that README.md warns of.
fn leeway(pricing: Pricing) -> Int {
  if pricing is :nearly_one_rate { 8 } else { 1 }
}

fn draw_trucks(edit rng: random.Rng, pricing: Pricing) -> List<Truck> {
  var trucks = List<Truck>()
  (discount, spread) = (rng.between(2, 6), rng.between(0, 40))
  for _ in 0..if pricing is :four_sizes { 4 } else { rng.between(5, 20) } {
    tons = rng.between(8, 44)
    match pricing {
      :own_rates =>
        trucks.grow_by(rng.between(5, 20), Truck { tons, fee: rng.between(450 * tons, 650 * tons) })
      :discount_for_size => {
        fee = tons * (680 - discount * tons + rng.between(-spread, spread)) / 10 * 10
        trucks.grow_by(rng.between(5, 20), Truck { tons, fee })
      }
      :nearly_one_rate => {
        fee = tons * (550 + rng.between(-spread, spread) / 2) / 10 * 10
        trucks.grow_by(rng.between(5, 20), Truck { tons, fee })
      }
      :four_sizes => for _ in 0..rng.between(10, 75) {
        trucks.push(Truck { tons, fee: rng.between(450 * tons, 650 * tons) })
      }
    }
  }

  trucks
}

fn draw_fleet(edit rng: random.Rng, pricing: Pricing, twist: Twist) -> Fleet {
  trucks = draw_trucks(edit rng, pricing)
  (tons, fees) = (trucks.sum(truck => truck.tons), trucks.sum(truck => truck.fee))
  has_budget = twist is :budget or (twist is not :plain and rng.chance(0.3))
  Fleet {
    fees: trucks.map(truck => truck.fee),
    tons: trucks.map(truck => truck.tons),
    demands: List.filled_by(rng.between(3, 20), _ => rng.between(tons / 4, tons * 55 / 100)),
    objective: if twist is :worst_case { :worst_case } else { :average },
    penalty: 1500,
    budget: if has_budget { rng.between(fees / 5, fees * 2 / 5) } else { none },
    other_rules: draw_rules(edit rng, trucks.size, twist),
  }
}

// Returns rules that a few trucks are enough to obey.
fn draw_rules(edit rng: random.Rng, size: Size, twist: Twist) -> List<Rule> {
  var trucks: List<Int> = List.filled_by(size, i => i)
  if twist is :few_trucks {
    return [:count(trucks, :at_most(rng.between(size / 5, size / 2)))]
  }

  if twist is not :usual_rules { return [] }
  rng.shuffle(edit trucks)
  [
    :needs(trucks[0], trucks[1]),
    :must_make(trucks[2]),
    :must_not_make(trucks[3]),
    :count(trucks[4..14], :at_most(3)),
    :count(trucks[20..25], :at_least(3)),
    :count(trucks[10..20], :exactly(1)),
  ]
}

// Returns how long the searches took, having checked where the last one ended.
fn time_fleet(seed: u64, pricing: Pricing, twist: Twist) -> Duration {
  var rng = random.new(seed)
  var fleet = draw_fleet(edit rng, pricing, twist)

  start = Clock.monotonic()
  var planner = fleet.planner()
  var progress = planner.solve((booked, scenario) => fleet.follow_up(booked, scenario))
  for change in if twist is :new_prices { [-1, 1, 2500][..] } else { [] } {
    truck = rng.below(fleet.fees.size)
    planner.change_price(truck, fleet.fees[truck] + change) catch reason {
      if change > 0 { fail reason }
      continue
    }

    fleet.fees[truck] += change
    progress = planner.solve((booked, scenario) => fleet.follow_up(booked, scenario))
  }

  elapsed = Clock.monotonic() - start
  name = "{pricing} {twist}, seed {seed}"
  best = progress.best else fail Fault { what: "{name} has no booking" }
  least = fleet.least_cost() else panic("booking nothing is within any budget")

  // The table knows nothing of the other rules, which can only raise the cost.
  if best.gap != 0 or best.cost < least or (fleet.other_rules.is_empty() and best.cost > least) {
    fail Fault { what: "{name} ended at {best.cost}, and the table has {least}" }
  }

  if elapsed > slowest_allowed * leeway(pricing) { fail Fault { what: "{name} took {elapsed}" } }
  elapsed
}

fn main() {
  for pricing in Pricing.all {
    for twist in Twist.all {
      var total = 0s, slowest = 0s
      for seed in 0..fleets_of_each_kind {
        elapsed = time_fleet(u64(100 * seed + Int(twist)), pricing, twist)
        (total, slowest) = (total + elapsed, max(slowest, elapsed))
      }

      average = total / fleets_of_each_kind
      Console.print("{pricing} {twist}: {average} on average, and at most {slowest}")
      if average > average_allowed * leeway(pricing) {
        fail Fault { what: "that's too slow on average" }
      }
    }
  }
}
