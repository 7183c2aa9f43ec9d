import random
import ./helpers { Shape }
import ./rules { walls_of }
import ./trial { Trial }

fn checked_search(trial: Trial) -> List<Bool>? {
  walls = walls_of(trial.rules)
  trial.expect_least(ceiling => most_promising(trial.model, walls, ceiling))
}

test "the search agrees with trying every set, as reports come in" (shape: Shape) {
  var trial = Trial.new(shape)
  for _ in 0..10 {
    found = checked_search(trial) else return
    trial.report_in_full(found)
  }
}

test "the search agrees with trying every set that obeys some rules" (shape: Shape) {
  var trial = Trial.new(shape), rng = random.new(shape.seed)
  for round in 0..10 {
    if round % 3 == 0 { trial.add_random_rule(edit rng) }
    found = checked_search(trial) else return
    trial.report_in_full(found)
  }
}
