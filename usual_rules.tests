// A hundred trucks under a few dozen of the usual rules. The proofs hold however the search is
// guided, so only problems that are far too large to enumerate show that it's guided well.
import random
import ./bench/fleet { Fleet }
import ./helpers { is_obeyed, value_of }
import ./recourse { Cut, Recommendation, Rule }

const size = 100

// Trucks that are priced by the ton carry even numbers of tons, so they can meet only one exactly.
const demands = [905, 1507, 2202]

type Kind =
  | identical_trucks
  | three_models
  | same_tons
  | same_fees
  | priced_by_the_ton
  | all_different

fn draw_fleet(edit rng: random.Rng, kind: Kind) -> Fleet {
  trucks: List<(Int, Int)> = List.filled_by(size, i => {
    (fee, tons) = (rng.between(50, 300), rng.between(10, 60))
    match kind {
      :identical_trucks => (150, 35)
      :three_models => [(100, 20), (150, 35), (260, 50)][i % 3]
      :same_tons => (100 + fee / 10, 35)
      :same_fees => (150, 30 + tons / 10)
      :priced_by_the_ton => (10 * (tons / 2), 2 * (tons / 2))
      :all_different => (fee, tons)
    }
  })

  Fleet { fees: trucks.map(truck => truck.0), tons: trucks.map(truck => truck.1), demands }
}

fn Fleet.best(self) -> Recommendation? {
  var planner = @planner()
  planner.solve((booked, scenario) => @follow_up(booked, scenario)).best
}

fn some_trucks(edit rng: random.Rng, count: Size) -> List<Int> {
  var trucks: List<Int> = List.filled_by(size, i => i)
  rng.shuffle(edit trucks)
  copy trucks[..count]
}

// Adds a budget and some other rules, and returns a booking that obeys them.
fn Fleet.add_usual_rules(edit self, edit rng: random.Rng, count: Size) -> List<Bool> {
  plan = List.filled_by(size, _ => rng.chance(0.35))
  @other_rules.push(:budget(Int(value_of(Cut { constant: 5, slopes: @fees }, plan))))
  while @other_rules.size < count {
    listed = some_trucks(edit rng, rng.between(3, 12))
    made = listed.count(i => plan[i])
    rule: Rule = match rng.below(8) {
      0 | 1 => :needs(listed[0], listed[1])
      2 | 3 => :count(listed, :at_most(made))
      4 | 5 => :count(listed, :at_least(made))
      6 => :count(listed, :exactly(made))
      else => if plan[listed[0]] { :must_make(listed[0]) } else { :must_not_make(listed[0]) }
    }

    if is_obeyed(rule, plan, @fees) { @other_rules.push(rule) }
  }

  plan
}

test "three dozen usual rules are solved in good time" {
  var rng = random.new(u64(each(1..=3)))
  var fleet = draw_fleet(edit rng, each(Kind.all))
  plan = fleet.add_usual_rules(edit rng, 36)
  best = fleet.best() else panic("the plan obeys the rules")
  expect best.gap == 0 and best.cost == fleet.cost_of(best.commitments) <= fleet.cost_of(plan)
  expect fleet.other_rules.all(rule => is_obeyed(rule, best.commitments, fleet.fees))
}

test "rules that only tell identical trucks apart don't make the search try their arrangements" {
  var rng = random.new(1)
  var fleet = draw_fleet(edit rng, each(Kind.identical_trucks, Kind.three_models))
  unruled = fleet.best()?.cost

  // Each truck needs another of its own model, so any number of each can still be booked.
  for i in 0..48 { fleet.other_rules.push(:needs(i, i + 48)) }
  expect fleet.best()?.cost == unruled
}

test "a budget that can't all be spent doesn't make the search try every way to spend it" {
  var rng = random.new(1)
  var fleet = draw_fleet(edit rng, :priced_by_the_ton)
  fleet.other_rules.push(:budget(4005))
  expect fleet.best()?.upfront_cost == 4000
}

test "a small conflict is found among many other choices" {
  var rng = random.new(u64(each(1..=2)))
  var fleet = draw_fleet(edit rng, each(Kind.all))
  _ = fleet.add_usual_rules(edit rng, 30)

  // Half of each of five trucks would obey these, but no booking does.
  ring = some_trucks(edit rng, 5)
  for i in 0..5 {
    fleet.other_rules.push(:count([ring[i], ring[(i + 1) % 5]], :exactly(1)))
  }

  expect fleet.best() is none
  expect fleet.planner().why_no_set() == :rules_conflict(["30", "31", "32", "33", "34"])
}

test "a conflict among long lists is found by counting" {
  var rng = random.new(1)
  var fleet = draw_fleet(edit rng, each(Kind.all))

  // Each of these trucks is in two lists, so the counts can't add up to an odd number.
  trucks = some_trucks(edit rng, 60)
  for listed in [trucks[..40] + [], trucks[20..] + [], trucks[..20] + trucks[40..]] {
    fleet.other_rules.push(:count(listed, :exactly(15)))
  }

  expect fleet.best() is none
  expect fleet.planner().why_no_set() == :rules_conflict(["0", "1", "2"])
}
