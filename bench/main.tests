import system { FakeStdout }

// The proofs hold whatever the relaxation advises, so only a size that's far too large to enumerate
// shows that its advice is good.
test "thirty-two depots are solved in good time" {
  var stdout = FakeStdout.new()
  with Console = edit stdout {
    time_planner(32, 5, each(Objective.average, Objective.worst_case))
  }

  expect stdout.out.utf8_lossy().contains(" proposals, ")
}
