// Checks the solver against the laws that it has to satisfy, and not against its own steps. The
// numbers are README.md's.

// A caller can put a foot from 1,350 mm down, on the lowest ground fully sunk, to 900 mm up, on
// four blocks at full stroke.
type TouchMm = Int where -1_500 <= it <= 1_500
type WeightKg = Int where 1_600 <= it <= 3_500
data Sample { wheel: TouchMm, jack: TouchMm, weight: WeightKg }

// Footings that far apart mostly leave a corner in the air, so each is also tried at a fifth.
fn footings_of(samples: [Sample; 4]) -> [Footing; 4] {
  scale = each(mm, mm / 5)
  per_corner(corner => {
    Footing { wheel: samples[Int(corner)].wheel * scale, jack: samples[Int(corner)].jack * scale }
  })
}

fn weights_of(samples: [Sample; 4]) -> [CornerWeight; 4] {
  per_corner(corner => samples[Int(corner)].weight * kg)
}

test "each support pushes as hard as it's squeezed, to a micrometre" (samples: [Sample; 4]) {
  footings = footings_of(samples)
  for i, corner in solve(footings, weights_of(samples)).corners {
    wheel_squeeze = max(footings[i].wheel - corner.height, 0)
    jack_squeeze = max(footings[i].jack - corner.height, 0)
    expect (corner.wheel_load * 40 - wheel_squeeze).abs() < 1_000
    expect (corner.jack_load * 2 - jack_squeeze).abs() < 1_000
  }
}

test "the frame twists 25 mm for each tonne that a corner gains" (samples: [Sample; 4]) {
  stance = solve(footings_of(samples), weights_of(samples))
  carried = stance.load(:front_left, :wheel) + stance.load(:front_left, :jack)
  expect stance.twist == (carried - samples[0].weight * kg) * 25
}
