// The lines that set up the tests' named stops.

// Describes the ground under both the wheel and the jack at each of the corners.
pub fn ground_at(corners: Str, height: Int, softness: Int) -> List<Text> {
  var lines = List<Text>()
  for corner in corners.words() {
    for support in ["wheel", "jack"] { lines.push("GROUND {corner} {support} {height} {softness}") }
  }

  lines
}

// Every jack is at 500 mm, which holds the wheels off the ground.
pub const up_on_its_jacks: List<Text> = jacks_raised_in_turn()

fn jacks_raised_in_turn() -> List<Text> {
  var lines = List<Text>()
  for target in 280..=500 by 20 {
    for corner in ["FL", "FR", "RL", "RR"] { lines.push("JACK {corner} {target}") }
  }

  lines
}

// README.md's stop, ready to be leveled.
pub const the_dip: List<Text> = [
  "GROUND FR wheel -120 10",
  "GROUND RR wheel -120 10",
  "GROUND FR jack -130 10",
  "GROUND RR jack -180 60",
  "BOOKS RR 400",
  "BLOCKS RR jack 1",
]

// ## Stops with the lift out

// README.md's stop, an hour after the lift went down.
pub const sunk_in_the_dip: List<Text> = the_dip + ["LEVEL", "LIFT lower", "WAIT 3600"]

// The ground has gone from under the front right, and no stack of blocks would do.
pub const the_washout: List<Text> = [
  "LIFT lower",
  "WAIT 20",
  "GROUND FR jack -500 0",
  "GROUND FR wheel -100 0",
]

// The lift has halted partway, with both the pitch and the roll outside their limits.
pub const nose_down_under_the_lift: List<Text> = [
  "LIFT lower",
  "WAIT 7",
  "GROUND RL wheel 50 0",
  "GROUND FL wheel -100 0",
  "GROUND FR wheel -100 0",
]

// The ground has dropped under the right side's jacks, which are 10 mm longer than the others.
pub const longer_jacks_on_the_low_side: List<Text> = up_on_its_jacks + [
  "JACK FR 510",
  "JACK RR 510",
  "LIFT lower",
  "WAIT 20",
  "GROUND FR jack -40 0",
  "GROUND RR jack -40 0",
]

// A long random search found this stop. The jacks are set by hand to where the floor is only just
// level, and every step toward a flat floor would cross some limit.
pub const on_the_edge_of_level: List<Text> = [
  "GROUND FR wheel -2 100",
  "GROUND RL wheel 4 100",
  "GROUND RR wheel -3 84",
  "GROUND FL jack 59 64",
  "GROUND FR jack 3 30",
  "GROUND RL jack 13 100",
  "GROUND RR jack 70 27",
  "BOOKS FL 337",
  "BOOKS FR 347",
  "BOOKS ML 454",
  "BOOKS MR 290",
  "BOOKS RL 373",
  "BOOKS RR 239",
  "BLOCKS RL jack 1",
  "LIFT lower",
  "WAIT 350",
  // These two jacks would tip the floor, so they're extended over holes.
  "GROUND FR jack -500 0",
  "GROUND RL jack -500 0",
  "JACK FL 166",
  "JACK FR 190",
  "JACK RL 101",
  "GROUND FR jack 3 30",
  "GROUND RL jack 63 25",  // This is as high and as firm as it was with its block.
  "JACK RR 91",
]

// Here the way to a flat floor first touches level with pitch, roll and twist all at their limits.
pub const sunk_past_the_edge: List<Text> = [
  "GROUND FL wheel -1 0",
  "GROUND FR wheel -1 100",
  "GROUND RL wheel 0 100",
  "GROUND RR wheel -2 84",
  "GROUND FL jack 161 42",
  "GROUND FR jack -99 0",
  "GROUND RL jack -123 100",
  "GROUND RR jack -17 27",
  "BOOKS FL 299",
  "BOOKS FR 346",
  "BOOKS ML 449",
  "BOOKS MR 295",
  "BOOKS RL 332",
  "BOOKS RR 262",
  "BLOCKS RL jack 1",
  "LIFT lower",
  "WAIT 348",
]
