import ./helpers { all_sets, solved }

const neither = [false, false]
const first = [true, false]
const both = [true, true]

fn failed(constant: Int, slopes: [Int]) -> Outcome { :failed(Cut { constant, slopes }) }

// Records an outcome that should be rejected, and checks that it leaves no trace.
fn Evidence.expect_rejection(edit self, set: [Bool], outcome: Outcome, reason: Reason) {
  before = copy self
  @record(set, outcome) catch actual {
    expect actual == reason and self == before
    return
  }

  panic("the outcome was accepted")
}

test "the estimate is the highest cut" {
  var evidence = Evidence.new(2)
  expect evidence.estimate(both) == Int.min_value()
  evidence.record(neither, solved(10, 10, [-8, -7]))
  evidence.record(first, solved(4, 6, [-2, -1]))
  expect evidence.estimate(neither) == 10 and evidence.estimate(both) == 3
}

test "a cut may touch a cost, but not exceed it" {
  var evidence = Evidence.new(2)
  excess = Excess { commitments: first, cost: 4, cut_value: 5 }
  evidence.expect_rejection(first, solved(4, 7, [-2, 0]), :cut_exceeds_cost(excess))
  evidence.record(first, solved(4, 6, [-2, 0]))
  evidence.expect_rejection(neither, solved(10, 10, [-5, 0]), :cut_exceeds_cost(excess))
  evidence.record(neither, solved(10, 10, [-6, 0]))
}

test "a cost below an earlier cut is rejected" {
  var evidence = Evidence.new(2)
  evidence.record(neither, solved(10, 10, [-5, 0]))
  excess = Excess { commitments: first, cost: 4, cut_value: 5 }
  evidence.expect_rejection(first, solved(4, 0, [0, 0]), :earlier_cut_exceeds_cost(excess))
  evidence.record(first, solved(5, 0, [0, 0]))
}

test "a cut whose value doesn't fit in an Int is judged exactly" {
  var evidence = Evidence.new(2)
  top = Int.max_value()
  excess = Excess { commitments: both, cost: top, cut_value: i128(top) * 3 }
  evidence.expect_rejection(both, solved(top, top, [top, top]), :cut_exceeds_cost(excess))
}

test "an answer may be repeated with another cut, but not changed" {
  var evidence = Evidence.new(2)
  evidence.record(first, solved(4, 0, [0, 0]))
  evidence.record(first, solved(4, 4, [0, -1]))
  expect evidence.estimate(both) == 3
  evidence.expect_rejection(first, solved(5, 0, [0, 0]), :answer_changed)
  evidence.expect_rejection(first, :failed(none), :answer_changed)

  evidence.record(neither, :failed(none))
  evidence.record(neither, failed(1, [-1, 0]))
  evidence.expect_rejection(neither, solved(9, 0, [0, 0]), :answer_changed)
}

test "a failure rules out its own set, and those where its cut is positive" {
  var evidence = Evidence.new(2)
  evidence.record(neither, :failed(none))
  expect evidence.rules_out(neither) and not evidence.rules_out(first)
  evidence.record(neither, failed(5, [-4, -1]))
  expect evidence.rules_out(first) and not evidence.rules_out(both)
  evidence.expect_rejection(first, solved(1, 0, [0, 0]), :earlier_failure_cut_excludes_set)
}

test "a failure's cut has to separate the failed set from the solved ones" {
  var evidence = Evidence.new(2)
  evidence.record(first, solved(1, 0, [0, 0]))
  evidence.expect_rejection(neither, failed(0, [-1, 0]), :failure_cut_allows_failed_set)
  evidence.expect_rejection(neither, failed(2, [-1, 0]), :failure_cut_excludes_solved_set(first))
}

test "sets and cuts of the wrong size are rejected" {
  var evidence = Evidence.new(2)
  evidence.expect_rejection([true], :failed(none), :wrong_number_of_commitments)
  evidence.expect_rejection(both, solved(1, 0, [0]), :wrong_number_of_slopes)
  evidence.expect_rejection(both, failed(1, [0, 0, 0]), :wrong_number_of_slopes)
}

test "a rejection says which cost the cut exceeds" {
  reason = Reason.cut_exceeds_cost(Excess { commitments: first, cost: 4, cut_value: 5 })
  expect "{reason}" == "the cut gives 5 for [true, false], above its reported cost of 4"
}

test "the first and the last of hundreds of cuts all count" {
  // Each cut is the only one that's tight for its own set.
  sets = all_sets(9)
  var evidence = Evidence.new(9)
  for at, set in sets {
    own = positive_only_at(set)
    outcome = solved(at + 1, own.constant * (at + 1), own.slopes.map(slope => slope * (at + 1)))
    evidence.record(set, outcome)
  }

  for at, set in sets { expect evidence.estimate(set) == at + 1 }
}

test "the first and the last of hundreds of failure cuts all count" {
  // Each cut rules out the set that failed, and one more that's never reported.
  var evidence = Evidence.new(9)
  for set in all_sets(8) {
    own = positive_only_at(set)
    expect not evidence.rules_out(set + [true])
    evidence.record(set + [false], failed(own.constant, own.slopes + [0]))
  }

  for set in all_sets(8) { expect evidence.rules_out(set + [true]) }
}

// Returns a cut that is 1 for this set, and at most 0 for every other.
fn positive_only_at(set: [Bool]) -> Cut {
  Cut {
    constant: 1 - set.count(is_made => is_made),
    slopes: set.map(is_made => if is_made { 1 } else { -1 }),
  }
}
