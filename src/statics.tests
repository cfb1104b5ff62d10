// Checks the solver against the laws that it has to satisfy, and not against its own steps. The
// numbers are README.md's.

type TouchMm = Int where -300 <= it <= 300
type WeightKg = Int where 1_600 <= it <= 3_500
data Sample { wheel: TouchMm, jack: TouchMm, weight: WeightKg }

fn solve_sample(samples: [Sample; 4]) -> Stance {
  solve(
    per_corner(corner => {
      Footing { wheel: samples[Int(corner)].wheel * mm, jack: samples[Int(corner)].jack * mm }
    }),
    per_corner(corner => samples[Int(corner)].weight * kg),
  )
}

test "each support pushes as hard as it's squeezed, to a micrometre" (samples: [Sample; 4]) {
  for i, corner in solve_sample(samples).corners {
    wheel_squeeze = max(samples[i].wheel * mm - corner.height, 0)
    jack_squeeze = max(samples[i].jack * mm - corner.height, 0)
    expect (corner.wheel_load * 40 - wheel_squeeze).abs() < 1_000
    expect (corner.jack_load * 2 - jack_squeeze).abs() < 1_000
  }
}

test "the frame twists 25 mm for each tonne that a corner gains" (samples: [Sample; 4]) {
  stance = solve_sample(samples)
  carried = stance.load(:front_left, :wheel) + stance.load(:front_left, :jack)
  expect stance.twist == (carried - samples[0].weight * kg) * 25
}
