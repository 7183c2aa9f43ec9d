// The README's problem with fleets that are far too large to enumerate, but are easy. The proofs
// don't say how long a search takes, so these tests fail by running out of time.
import random
import ./bench/fleet { Fleet }
import ./callers { Questions }
import ./recourse { Objective, Planner, Recommendation, Undercut }

// Running a fleet.

// Carries a search on to its end, without being asked anything twice.
fn Fleet.finish(self, edit planner: Planner) -> Recommendation {
  var questions = Questions.new()
  progress = planner.solve((booked, scenario) => {
    questions.expect_new(booked, scenario)
    @follow_up(booked, scenario)
  })

  best = progress.best else panic("some booking works")
  expect progress.proposal is none and best.gap == 0
  best
}

fn Fleet.best(self) -> Recommendation {
  var planner = @planner()
  @finish(edit planner)
}

// Puts the fleet under a budget, and checks the search's end after each of a few new prices.
fn Fleet.expect_to_follow_prices(take self, edit rng: random.Rng) {
  (@budget, @least_tons) = (rng.between(@fees.sum() / 10, @fees.sum() / 2), 0)
  var planner = @planner()
  expect @finish(edit planner).cost == @least_cost()
  for _ in 0..3 {
    truck = rng.below(@fees.size)
    price = @fees[truck] + [-2, -1, 1, 2, 7][rng.below(5)]
    planner.change_price(truck, price) catch _ {
      expect price < @fees[truck]
      continue
    }

    @fees[truck] = price
    expect @finish(edit planner).cost == @least_cost()
  }
}

// Fixed fleets.

fn mixed_trucks(count: Size, demands: [Int]) -> Fleet {
  Fleet {
    fees: List.filled_by(count, i => 100 + 37 * i % 160),
    tons: List.filled_by(count, i => 20 + 7 * i % 31),
    demands,
  }
}

fn at_five_a_ton(tons: [Int], demands: [Int]) -> Fleet {
  Fleet { fees: tons.map(each => 5 * each), tons, demands }
}

const even_tons: List<Int> = List.filled_by(50, i => 10 + 2 * (i % 26))

// Each model is its tons, its fee, and how many of it are on offer.
fn from_stock(models: [(Int, Int, Int)], demands: [Int]) -> Fleet {
  tons = models.flat_map(model => List.filled(model.2, model.0))
  fees = models.flat_map(model => List.filled(model.2, model.1))
  Fleet { fees, tons, demands, penalty: 1500 }
}

fn from_price_list(models: [(Int, Int)], each_count: Size, demands: [Int]) -> Fleet {
  from_stock(models.map(model => (model.0, model.1, Int(each_count))), demands)
}

fn short_list() -> Fleet {
  models = [
    (9, 4250),
    (13, 7070),
    (23, 11_480),
    (24, 13_410),
    (28, 15_810),
    (30, 13_580),
    (36, 17_760),
    (37, 18_720),
    (41, 25_960),
    (42, 25_330),
  ]

  from_price_list(models, 10, List.filled_by(20, at => 700 + 40 * at))
}

fn long_list() -> Fleet {
  models = [
    (8, 4210),
    (11, 6590),
    (15, 7510),
    (16, 8810),
    (19, 9760),
    (25, 15_480),
    (26, 16_620),
    (27, 14_320),
    (29, 18_840),
    (30, 13_870),
    (31, 18_990),
    (32, 20_000),
    (34, 16_330),
    (37, 21_870),
    (41, 23_030),
  ]

  from_price_list(models, 20, [2300, 3000, 3800])
}

fn Fleet.in_smaller_units(self, factor: Int) -> Fleet {
  Fleet { ..self, fees: @fees.map(fee => fee * factor), penalty: @penalty * factor }
}

// Drawn fleets.

// Draws demands, a penalty and an objective for some trucks that cost about this much a ton.
fn Fleet.around(edit rng: random.Rng, fees: [Int], tons: [Int], rate: Int) -> Fleet {
  total = tons.sum()
  demands = List.filled_by(rng.between(1, 4), _ => rng.between(total / 6, total * 4 / 5))
  objective: Objective = match rng.below(3) {
    0 => :average
    1 => :weighted_average(demands.map(_ => u32(rng.between(1, 9))))
    else => :worst_case
  }

  least_tons = if rng.chance(0.2) { rng.between(total / 6, total * 2 / 3) } else { 0 }
  Fleet { fees, tons, demands, objective, penalty: rate + rng.between(2, 10), least_tons }
}

type Sizes = one_size | three_sizes | nearly_one_size | one_fee

fn Fleet.of_sizes(edit rng: random.Rng, sizes: Sizes) -> Fleet {
  (count, rate) = (rng.between(40, 80), rng.between(2, 9))
  usual = List.filled_by(3, _ => rng.between(20, 90))
  tons = List.filled_by(count, i => match sizes {
    :one_size => usual[0]
    :three_sizes => usual[rng.below(3)]
    :nearly_one_size => 100 + usual[0] + rng.below(5)
    :one_fee => 100 + usual[0] + i / 2
  })

  fees =
    tons.map(each => if sizes is :one_fee { rate * tons[0] } else { rate * each + rng.below(20) })
  Fleet.around(edit rng, fees, tons, rate)
}

// Tons come in steps, and fees are a rate a ton, except for this.
type Quirk =
  | no_quirk
  | a_few_odd_trucks
  | steps_start_off_zero
  | base_fee
  | two_rates
  | rounded_fees
  | haggled_fees

fn Fleet.by_the_ton(edit rng: random.Rng, quirk: Quirk) -> Fleet {
  (count, rate) = (rng.between(40, 80), rng.between(2, 9))
  (step, steps, base) = (rng.between(2, 12), rng.between(4, 20), rng.between(1, 99))
  offset = if quirk is :steps_start_off_zero { rng.between(1, step - 1) } else { 0 }
  var tons = List.filled_by(count, _ => offset + step * rng.between(2, steps))
  if quirk is :a_few_odd_trucks {
    for _ in 0..rng.between(1, 3) { tons[rng.below(count)] += 1 }
  }

  fees = tons.map(
    each => rate * each + match quirk {
      :no_quirk | :a_few_odd_trucks | :steps_start_off_zero => 0
      :base_fee => base
      :two_rates => each * rng.below(2)
      :rounded_fees => each * 6 / 13
      :haggled_fees => rng.between(-1, 2)
    }
  )

  Fleet.around(edit rng, fees, tons, rate)
}

type Make = mixed | alike(Sizes) | by_the_ton(Quirk)

// Draws a fleet of any make, in tiny units and with weights of up to four billion.
fn Fleet.with_huge_scores(edit rng: random.Rng, make: Make) -> Fleet {
  plain = match make {
    :mixed => {
      mixed = mixed_trucks(rng.between(40, 80), [])
      Fleet.around(edit rng, mixed.fees, mixed.tons, 5)
    }
    :alike(sizes) => Fleet.of_sizes(edit rng, sizes)
    :by_the_ton(quirk) => Fleet.by_the_ton(edit rng, quirk)
  }

  weights = plain.demands.map(_ => u32(rng.between(100_000_000, 4_000_000_000)))
  Fleet { ..plain.in_smaller_units(10_000_000), objective: :weighted_average(weights) }
}

// Problems that take thousands of questions.
type Slog = no_cuts | no_cuts_and_identical | no_cuts_and_many_trucks | weak_cuts

fn Fleet.for_slog(edit rng: random.Rng, slog: Slog) -> Fleet {
  count = match slog {
    :no_cuts | :no_cuts_and_identical => 13
    :no_cuts_and_many_trucks => rng.between(30, 50)
    :weak_cuts => 10
  }

  mixed = mixed_trucks(count, [])
  if slog is :no_cuts_and_many_trucks {
    return Fleet { ..mixed, demands: [0], least_tons: rng.between(170, 200), solver: :terse }
  }

  var (fees, tons) = (mixed.fees.map(fee => fee + rng.below(50)), mixed.tons)
  if slog is :no_cuts_and_identical { (fees, tons) = (fees.map(_ => 150), tons.map(_ => 35)) }
  fleet = Fleet.around(edit rng, fees, tons, 5)
  if slog is :weak_cuts { return Fleet { ..fleet, solver: :weak } }
  Fleet { ..fleet, least_tons: tons.sum() * rng.between(50, 70) / 100, solver: :terse }
}

type Turn = straight_on | by_hand | new_rule | new_price

// Tests of trucks that are alike.

test "trucks that are alike get the least cost in good time" (seed: u64, sizes: Sizes) {
  var rng = random.new(seed)
  fleet = Fleet.of_sizes(edit rng, sizes)
  expect fleet.best().cost == fleet.least_cost()
}

test "a hundred trucks of one size are booked from the cheapest up" {
  fees = List.filled_by(100, i => 100 + i)
  best = Fleet { fees, tons: List.filled(100, 35), demands: [2120] }.best()
  expect best.commitments == List.filled_by(100, i => i <= 60)
  expect best.cost == 7930 and best.scenario_costs == [0]
}

test "thirty trucks at one fee meet a demand that has to be met" {
  tons = List.filled_by(30, i => 300 + i)
  expect Fleet { fees: List.filled(30, 150), tons, demands: [0], least_tons: 4720 }.best().cost
    == 2250
}

test "three thousand identical trucks meet a demand that isn't a whole number of loads" {
  fleet = Fleet { fees: List.filled(3000, 150), tons: List.filled(3000, 35), demands: [52_510] }
  expect fleet.best().cost == 225_090
}

// Tests of trucks that are priced by the ton.

test "trucks that are priced by the ton get the least cost in good time" (seed: u64, quirk: Quirk) {
  var rng = random.new(seed)
  fleet = Fleet.by_the_ton(edit rng, quirk)
  expect fleet.best().cost == fleet.least_cost()
}

test "trucks that are priced by the ton face a demand that they can't meet exactly" {
  best = at_five_a_ton(List.filled_by(100, i => 20 + 10 * (i % 7)), [2005]).best()
  expect best.cost == 10_045 and best.upfront_cost == 10_000 and best.scenario_costs == [45]
  expect at_five_a_ton(even_tons, [801]).best().cost == 4009
}

test "new prices under a budget get the least cost in good time" (seed: u64, quirk: Quirk) {
  var rng = random.new(seed)
  Fleet.by_the_ton(edit rng, quirk).expect_to_follow_prices(edit rng)
}

test "a price rises by 1 under a budget that can't all be spent" {
  fleet = Fleet { ..at_five_a_ton(even_tons, [1000, 1500, 2000]), budget: 2005 }
  var planner = fleet.planner()
  expect fleet.finish(edit planner).cost == 11_900
  planner.change_price(0, 51)
  best = fleet.finish(edit planner)
  expect best.cost == 11_900 and best.upfront_cost == 2000 and not best.commitments[0]
}

test "a price cut of 1 is refused under a budget that can't all be spent" {
  fleet = Fleet { ..at_five_a_ton(even_tons, [1000, 1500, 2000]), budget: 2005 }
  var planner = fleet.planner()
  expect fleet.finish(edit planner).cost == 11_900
  expect planner.change_price(0, 49) fails :lower_bound_would_fall(undercut)
    and undercut == Undercut { least_cost: 11_899, lower_bound: 11_900 }
  expect planner.propose().best?.cost == 11_900
}

// Tests of price lists.

test "a short price list meets twenty demands" { expect short_list().best().cost == 655_360 }
test "a long price list meets three demands" { expect long_list().best().cost == 1_907_920 }

test "a long price list is booked under a budget" {
  expect Fleet { ..long_list(), budget: 1_400_000 }.best().cost == 1_995_290
}

test "a long price list is booked with a limit on trucks" {
  expect Fleet { ..long_list(), most_trucks: 110 }.best().cost == 1_920_370
}

test "a long price list is booked for the worst case" {
  expect Fleet { ..long_list(), demands: [2000, 3600], objective: :worst_case }.best().cost
    == 1_845_900
}

test "one truck on a price list can't get cheaper, but can get dearer" {
  fleet = short_list()
  var planner = fleet.planner()
  expect fleet.finish(edit planner).cost == 655_360
  expect planner.change_price(50, 13_579) fails :lower_bound_would_fall(undercut)
    and undercut == Undercut { least_cost: 655_359, lower_bound: 655_360 }
  planner.change_price(50, 16_000)
  expect fleet.finish(edit planner).cost == 656_935
}

test "a price list with discounts is booked quickly although the first sets found are poor" {
  models = [
    (8, 5240, 6),
    (10, 6570, 18),
    (11, 7130, 18),
    (14, 9000, 9),
    (17, 10_540, 20),
    (18, 11_180, 6),
    (19, 11_570, 20),
    (24, 14_410, 17),
    (25, 14_950, 7),
    (27, 15_750, 15),
    (31, 16_700, 11),
    (33, 18_210, 20),
    (35, 18_860, 17),
    (36, 18_750, 8),
    (37, 19_390, 10),
    (38, 20_380, 10),
    (39, 20_440, 10),
    (41, 21_880, 11),
    (43, 22_110, 9),
    (44, 22_450, 15),
  ]
  fleet = Fleet { ..from_stock(models, [3751]), objective: :worst_case, budget: 1_531_197 }
  expect fleet.best().cost == fleet.least_cost()
}

test "a price list at nearly one rate is booked quickly under a budget and some rules" {
  models = [
    (14, 7720, 9),
    (42, 23_010, 10),
    (21, 11_630, 8),
    (40, 21_840, 5),
    (33, 18_010, 17),
    (17, 9280, 5),
    (22, 12_100, 14),
    (26, 14_220, 19),
    (39, 21_250, 9),
    (21, 11_440, 20),
    (22, 12_180, 6),
    (32, 17_720, 17),
    (41, 22_630, 15),
    (35, 19_070, 11),
    (35, 19_320, 20),
    (39, 21_370, 13),
    (37, 20_160, 9),
    (15, 8260, 17),
    (22, 12_180, 18),
    (40, 21_800, 7),
  ]
  demands = [
    3553, 2395, 3563, 3730, 2871, 2240, 2149, 3949, 2242, 2701, 2217, 3396, 3685, 3344, 2840, 3127,
    2229,
  ]
  fleet = Fleet { ..from_stock(models, demands), budget: 1_353_779 }
  var planner = fleet.planner()
  planner.add_rule("needs", :needs(105, 141))
  planner.add_rule("booked", :must_make(85))
  planner.add_rule("broken", :must_not_make(8))
  planner.add_rule("few", :count([7, 20, 30, 47, 75, 134, 159, 164, 179, 186], :at_most(3)))
  planner.add_rule("some", :count([84, 88, 111, 118, 153], :at_least(3)))
  planner.add_rule("one", :count([20, 29, 30, 75, 96, 101, 109, 113, 140, 159], :exactly(1)))
  expect fleet.finish(edit planner).cost == 2_187_631
}

// Tests of huge scores.

test "huge scores get the least cost in good time" (seed: u64, make: Make, is_limited: Bool) {
  var rng = random.new(seed)
  var fleet = Fleet.with_huge_scores(edit rng, make)
  if is_limited {
    (fleet.most_trucks, fleet.least_tons) = (rng.between(8, 16), 0)
  }

  expect fleet.best().cost == fleet.least_cost()
}

test "huge scores under a budget follow new prices in good time" (seed: u64, make: Make) {
  var rng = random.new(seed)
  Fleet.with_huge_scores(edit rng, make).expect_to_follow_prices(edit rng)
}

test "weights may be in parts per billion, with fees in cents" {
  (weights, cost) = each(
    ([u32(1), 2, 1], 47_250_000_000),
    ([u32(1_000_000_000), 2_000_000_000, 1_000_000_000], 47_250_000_000),
    ([u32(333_333_333), 333_333_334, 333_333_333], 51_529_999_983),
  )

  fleet = mixed_trucks(40, [350, 700, 1400]).in_smaller_units(10_000_000)
  expect Fleet { ..fleet, objective: :weighted_average(weights), most_trucks: 13 }.best().cost
    == cost
}

test "a price cut of 2 among huge fees doesn't hide that sets tie" {
  var rng = random.new(6_553_633)
  Fleet.with_huge_scores(edit rng, :by_the_ton(:a_few_odd_trucks)).expect_to_follow_prices(edit rng)
}

test "a budget that leaves only a sliver of a huge fee is no harder after a new price" {
  var rng = random.new(65_535)
  Fleet.with_huge_scores(edit rng, :by_the_ton(:two_rates)).expect_to_follow_prices(edit rng)
}

test "no time is spent just above the floor of huge scores, where the floats can't tell" {
  tons: List<Int> = [
    45, 10, 25, 15, 45, 45, 45, 35, 65, 20, 55, 10, 35, 55, 40, 60, 60, 45, 25, 25, 30, 20, 20, 25,
    25, 55, 55, 15, 50, 30, 25, 15, 35, 35, 20, 60, 56, 10, 30, 30, 45, 40, 10, 40, 50, 10, 35, 45,
    40, 36, 65, 10, 20, 20, 30, 45, 35, 20, 65, 55, 40, 40, 20, 20, 45, 15, 55, 65, 20, 40, 35, 10,
    20, 10, 40, 55, 30, 30, 50, 55, 55, 50, 65, 40, 30, 20, 11, 45, 35, 20, 30, 50, 65, 55, 50, 20,
    55, 25, 10, 40, 60, 30, 25, 40, 15, 60, 30,
  ]
  var fleet = Fleet {
    fees: tons.map(each => 70_000_000 * each),
    tons,
    demands: [2302, 1583, 1293, 1704],
    objective: :weighted_average([3_803_375_935, 2_626_493_577, 1_645_711_613, 877_357_577]),
    penalty: 110_000_000,
    budget: 129_912_865_586,
  }

  var planner = fleet.planner()
  expect fleet.finish(edit planner).cost == fleet.least_cost()
  fleet.fees[103] += 1
  planner.change_price(103, fleet.fees[103])
  expect fleet.finish(edit planner).cost == fleet.least_cost()
  expect planner.change_price(79, fleet.fees[79] - 2) fails :lower_bound_would_fall(_)
}

// Tests of solvers that have little to say.

test "thousands of questions get the least cost in good time" (seed: u64, slog: Slog, turn: Turn) {
  var rng = random.new(seed)
  var fleet = Fleet.for_slog(edit rng, slog)
  var planner = fleet.planner()
  _ = planner.solve(
    (booked, at) => fleet.follow_up(booked, at),
    max_proposals: Size(rng.below(900)),
  )
  match turn {
    :straight_on => {}
    :by_hand => while planner.propose().proposal is some(next) {
      for at in next.scenarios {
        planner.report(next.commitments, at, fleet.follow_up(next.commitments, at))
      }
    }
    :new_rule => {
      fleet.budget = fleet.fees.sum() * 4 / 5
      planner.add_rule("budget", :budget(fleet.fees.sum() * 4 / 5))
    }
    :new_price => {
      fleet.fees[0] += rng.between(1, 200)
      planner.change_price(0, fleet.fees[0])
    }
  }

  expect fleet.finish(edit planner).cost == fleet.least_cost()
}

test "fourteen trucks are solved although failures have no cuts" {
  expect Fleet { ..mixed_trucks(14, [0]), least_tons: 350, solver: :terse }.best().cost == 1669
}

test "twelve trucks are solved although the cuts are weak" {
  set_time_limit(120s)
  best = Fleet { ..mixed_trucks(12, [100, 200, 400]), solver: :weak }.best()
  expect best.cost == 1629 and best.commitments == List.filled_by(12, i => i <= 4 or i == 6)
}
