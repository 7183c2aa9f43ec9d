import ./cut { Cut }
import ./model { Problem }
import ./sketch

// A model with one scenario, whose cuts have these slopes.
fn model_of(fees: [Int], cuts: [List<Int>]) -> Model {
  var model = Model.new(Problem { upfront_costs: fees, scenario_count: 1, objective: :average })
  for slopes in cuts {
    model.record(fees.map(_ => false), 0, :solved(0, Cut { constant: 0, slopes }))
  }

  model
}

expect direction_of(Linear.total_of([0, -180, -315, 45])) == some([0, 4, 7, -1])
expect direction_of(Linear.flat(2, 0)) is none

test "amounts are counted in their steps, even from an offset or with a few odd ones" {
  (offset, odd) = (each(0, 3), each(0, 1, -2))
  steps = List.filled_by(30, i => i128(2 + i % 7))
  tons = List.filled_by(30, i => offset + 10 * steps[i] + if i % 12 == 0 { odd } else { 0 })
  expect in_steps(tons) == steps
}

expect in_steps(List.filled_by(30, i => i128(20 + 7 * i % 31))) is none

fn has_measure(model: Model, amounts: [Int]) -> Bool {
  measures_of(model).any(measure => measure.total(model.size()) == Linear.total_of(amounts))
}

test "the commitments are counted and weighed" {
  tons = List.filled_by(20, i => if i < 10 { 20 } else if i < 18 { 35 } else { 51 })
  model = model_of(tons.map(_ => 100), [tons.map(each => -9 * each)])
  expect has_measure(model, List.filled(20, 1)) and has_measure(model, tons)
}

test "four commitments have the same load if the cuts treat them alike, whatever their fees" {
  fees = List.filled_by(12, i => 100 + i / 2)
  tons: List<Int> = [-20, -35, -20, -50, -35, -20, -35, -50, -20, -35, -50, -20]
  expect same_loads(model_of(fees, [tons])) == [[0, 2, 5, 8, 11], [1, 4, 6, 9]]

  first_two_differ = List.filled_by(12, i => if i < 2 { -1 } else { -2 })
  expect same_loads(model_of(fees, [tons, first_two_differ])) == [[2, 5, 8, 11]]
  expect same_loads(model_of(fees, [List.filled(12, -35)])).is_empty()
}

test "the fees are a measure only if they go by load" {
  tons = List.filled_by(40, i => 20 + i % 9)
  spread = each(1, 7)
  fees = List.filled_by(40, i => tons[i] * 70 / 13 + i % spread)
  expect has_measure(model_of(fees, [tons.map(each => -9 * each)]), fees) == (spread == 1)
}

test "cuts that weigh the commitments in two ways leave just counts" {
  cuts = List.filled_by(2, at => List.filled_by(20, i => if i < 10 { -1 } else { -2 - at }))
  kinds = measures_of(model_of(List.filled(20, 100), cuts)).map(measure => measure.kind)
  expect kinds == [:medium, :same_load, :same_load]
}

test "a measure's plane and value are those of its total" (region: [Choice; 4]) {
  terms: List<Term> = [Term { commitment: 0, amount: -3 }, Term { commitment: 2, amount: 8 }]
  measure = Measure { kind: :medium, terms }
  expect measure.total(4) == Linear.total_of([-3, 0, 8, 0])
  expect measure.plane_in(region) == sketch.plane_in(region, measure.total(4))
  expect measure.at([1.0, 0.5, 0.25, 1.0]) == -1.0
}

test "there are only groups under a wall, and a large one is a crowd" {
  model = model_of(List.filled_by(10, i => if i < 8 { 100 } else { 150 }), [])
  expect groups_of(model, []).is_empty()
  expect groups_of(model, [Linear.flat(10, 0)]) == [
    Measure.count(:group, all_of(10)),
    Measure.count(:crowd, all_of(8)),
    Measure.count(:group, [8, 9]),
  ]
}
