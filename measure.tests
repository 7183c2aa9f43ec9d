import ./cut { Cut }
import ./model { Problem }

// A model with one scenario, whose cuts have these slopes.
fn model_of(fees: [Int], cuts: [List<Int>]) -> Model {
  var model = Model.new(Problem { upfront_costs: fees, scenario_count: 1, objective: :average })
  for slopes in cuts {
    model.record(fees.map(_ => false), 0, :solved(0, Cut { constant: 0, slopes }))
  }

  model
}

expect direction_of(total_of([0, -180, -315, 45])) == total_of([0, 4, 7, -1])
expect direction_of(total_of([0, 0])) is none

test "the commitments are counted, and so are those of each common size" {
  tons = List.filled_by(20, i => if i < 10 { 20 } else if i < 18 { 35 } else { 50 })
  measures = measures_of(model_of(tons.map(_ => 100), [tons.map(each => -9 * each)]))
  expect measures.has(total_of(List.filled(20, i128(1))))
  for size in [20, 35, 50] {
    expect measures.has(total_of(tons.map(each => i128(Int(each == size))))) == (size != 50)
  }
}

test "cuts that all point different ways leave just the count" {
  cuts = List.filled_by(9, at => List.filled_by(20, i => if i < 10 { -1 } else { -2 - at }))
  expect measures_of(model_of(List.filled(20, 100), cuts)).size == 1
}
