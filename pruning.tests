import ./helpers { all_sets }

const crossing: List<Constraint> = [
  Constraint { kind: :estimate, linear: Linear { constant: 6, slopes: [-6] } },
  Constraint { kind: :estimate, linear: Linear { constant: 0, slopes: [2] } },
]

fn has_room_below(ceiling: i128?, weights: [F64], correction: F64 = 0.0) -> Bool {
  multipliers =
    List.filled_by(weights.size, id => Multiplier { id, weight: weights[id], correction })
  var region = [Choice.undecided]
  narrow(edit region, combine(region, crossing, multipliers, ceiling))
}

// The two estimates cross at 1.5, and scores are whole numbers.
expect not has_room_below(2, [0.25, 0.75])
expect has_room_below(3, [0.25, 0.75])
expect has_room_below(none, [0.25, 0.75])

test "bad advice can't rule out a set that's below the ceiling" {
  odd = [0.0, -1.0, 1.0, 1e-320, 1e308, F64.infinity(), 0.0 / 0.0]
  expect has_room_below(3, [each(odd), each(odd)], each(odd[..] + [4e37, -4e37]))
}

test "a wall's multiplier may dwarf an estimate's" {
  // The commitment would save 1e25, but a wall forbids it.
  saving = i128(10_000_000_000_000) * 1_000_000_000_000
  constraints = [
    Constraint { kind: :estimate, linear: Linear { constant: 2 * saving, slopes: [-saving] } },
    Constraint { kind: :wall, linear: Linear { constant: 0, slopes: [1] } },
  ]

  multipliers = [Multiplier { id: 0, weight: 1.0 }, Multiplier { id: 1, weight: 1e25 }]
  var region = [Choice.undecided]
  expect not narrow(edit region, combine(region, constraints, multipliers, 3 * saving / 2))
}

test "narrowing decides just the choices that have no room" {
  var region = [Choice.undecided; 4]
  expect narrow(edit region, Linear { constant: 4, slopes: [3, 4, -3, -4] })
  expect region == [:undecided, :no, :undecided, :yes]
}

test "no set that meets the constraints is lost" (drawn: [(Kind, [Int; 4], u32); 3], ceiling: Int) {
  var constraints = List<Constraint>(), multipliers = List<Multiplier>()
  for id, (kind, numbers, weight) in drawn {
    linear = Linear { constant: numbers[0], slopes: numbers[1..].map(slope => i128(slope)) }
    constraints.push(Constraint { kind, linear })
    multipliers.push(Multiplier { id, weight: F64(weight) / 7.0 })
  }

  var region = [Choice.undecided; 3]
  has_room = narrow(edit region, combine(region, constraints, multipliers, i128(ceiling)))
  for set in all_sets(3) {
    if constraints.all(each => each.linear.at(set) < if each.kind is :wall { 1 } else { ceiling }) {
      expect has_room
      for i, choice in region { expect choice is :undecided or set[i] == (choice is :yes) }
    }
  }
}
