// Whole stops on generated ground, for what no single claim covers.
import ./chassis { stroke_mm }
import ./commands
import ./corners { mm, per_corner }
import ./ground { HeightMm, Softness }
import ./protocol { Request }
import ./statics

data Soil { height: HeightMm, softness: Softness }
data Stop { wheels: [Soil; 4], jacks: [Soil; 4], bays: [BayKg; 6] }

// Most full-size sites can't be leveled at all, so each is also tried at a half and a quarter.
fn parked_at(stop: Stop, divisor: Int) -> Vehicle {
  var vehicle = Vehicle.new()
  for bay in Bay.all { vehicle.load_books(bay, stop.bays[Int(bay)]) }
  for corner in Corner.all {
    for (support, soils) in [(Support.wheel, stop.wheels), (Support.jack, stop.jacks)] {
      soil = soils[Int(corner)]
      vehicle.set_ground(corner, support, Patch.new(soil.height / divisor, soil.softness))
    }
  }

  vehicle
}

// Puts down the blocks that the vehicle asks for, and returns false if they won't stack or fit.
fn follow_block_advice(edit vehicle: Vehicle) -> Bool {
  for corner in Corner.all {
    count = leveling.blocks_needed(vehicle.chassis, corner) else continue
    vehicle.set_blocks(corner, :jack, Blocks.of(count) else return false) catch :no_room {
      return false
    }
  }

  true
}

test "the blocks asked for are enough, and LEVEL then makes the floor flat" (stop: Stop) {
  var vehicle = parked_at(stop, each(1, 2, 4))
  if not follow_block_advice(edit vehicle) { return }
  vehicle.level()
  expect vehicle.lift_refusal() is none

  heights = Corner.all.map(corner => vehicle.chassis.stance().height(corner)).sorted()
  expect heights[3] - heights[0] < 2 * mm
}

// README.md's floor, from its own numbers.
fn floor_by_the_readme(site: ground.Site) -> Int {
  heights = Corner.all.flat_map(corner => {
    (wheel_give, jack_give) = if corner.is_front {
      (44 * mm, 3_200_000)
    } else {
      (56 * mm, 3_800_000)
    }

    wheel = site.patch(corner, :wheel).surface()
    on_jack = site.patch(corner, :jack).surface() - 350 * mm - jack_give
    [wheel - wheel_give, on_jack, (wheel + 20 * on_jack).floor_div(21)]
  })

  heights.max() else panic("there are four corners")
}

fn reach_by_the_readme(corner: Corner, height: HeightMm, patch: Patch) -> Int {
  (grams, give) = if corner.is_front { (4_600_000, 4_600_000) } else { (5_000_000, 5_400_000) }
  sinkage = max(patch.sunk, patch.softness * grams / if patch.blocks > 0 { 4 } else { 1 })
  (height + 50 * patch.blocks + 200) * mm - sinkage - give
}

fn expect_reserve_by_the_readme(parked: Chassis, corner: Corner, height: HeightMm) {
  reach = reach_by_the_readme(corner, height, parked.site.patch(corner, :jack))
  expect leveling.jack_has_reserve(parked, corner) == (reach >= floor_by_the_readme(parked.site))
}

test "README.md's sum gives the very millimetre where a jack loses its reserve" (
  stop: Stop,
  seconds: Seconds,
  corner: Corner,
  blocks: Blocks,
) {
  divisor = each(1, 4)
  var vehicle = parked_at(stop, divisor)
  vehicle.level() catch :needs_blocks | :repark {}
  vehicle.wait(seconds)

  // First in whatever rut the jack has made, and then on fresh ground of every height.
  var parked = copy vehicle.chassis
  soil = stop.jacks[Int(corner)]
  parked.set_blocks(corner, :jack, blocks)
  expect_reserve_by_the_readme(parked, corner, soil.height / divisor)
  for height in -500..=500 {
    parked.set_ground(corner, :jack, Patch.new(height, soil.softness))
    parked.set_blocks(corner, :jack, blocks)
    expect_reserve_by_the_readme(parked, corner, height)
  }
}

// The first try may be lost on the very edge of level. The others begin on a flat floor, which
// even the softest ground takes several seconds to tip.
fn bring_lift_back(edit vehicle: Vehicle) {
  vehicle.halt_lift()
  for _ in 0..4 {
    vehicle.level()
    while vehicle.move.is_running() { vehicle.wait(1) }
    vehicle.stow_lift()
    vehicle.wait(20)
    if vehicle.lift.is_stowed() { return }
  }
}

test "a lift that was lowered can be brought back, however long the ground sinks" (
  stop: Stop,
  waits: [Seconds; 2],
) {
  var vehicle = parked_at(stop, each(1, 2, 4))
  if not follow_block_advice(edit vehicle) { return }
  vehicle.level()
  vehicle.lower_lift()
  for seconds in waits {
    vehicle.wait(seconds)
    vehicle.halt_lift()
    vehicle.level()
  }

  bring_lift_back(edit vehicle)
  expect vehicle.lift.is_stowed()
}

// The right side is 256 mm down, which the jacks only just reach while books press the left side
// down on its wheels. The rear left jack is on mud.
test "a lift comes back after the books were carried off on it" {
  hard = Soil { height: 0, softness: 0 }
  low = Soil { height: -256, softness: 0 }
  stop = Stop {
    wheels: [hard, low, Soil { height: -100, softness: 0 }, low],
    jacks: [hard, low, Soil { height: 0, softness: 45 }, low],
    bays: [500, 500, 0, 0, 0, 0],
  }

  var vehicle = parked_at(stop, 1)
  expect follow_block_advice(edit vehicle)
  vehicle.level()
  vehicle.lower_lift()
  vehicle.wait(20)
  for bay in Bay.all { vehicle.load_books(bay, 0) }
  vehicle.wait(3_600)
  expect not vehicle.chassis.is_level()

  bring_lift_back(edit vehicle)
  expect vehicle.lift.is_stowed()
}

// How the floor is held when the lift is lowered.
type TrimMm = Int where -15 <= it <= 15
type Setup = on_wheels | by_hand(trims: [TrimMm; 4]) | leveled

// Most waits outlast whatever is running. One this short can leave the lift or a move partway.
type ShortWait = Int where 0 <= it <= 20

// What a caller may do while the lift is out. Only GROUND can take the reserve away.
type Meddling =
  | jack(Corner, Extension)
  | trim(Corner, TrimMm)
  | retract
  | level
  | blocks(Corner, Support, Blocks)
  | books(Bay, BayKg)
  | rain(Rainfall)
  | wait(Seconds)
  | pause(ShortWait)
  | lower
  | halt

type Meddlings = List<Meddling> where it.size <= 12

fn trimmed(extension: Extension, trim: Int) -> Extension { (extension + trim).clamp(0, stroke_mm) }

fn request_for(vehicle: Vehicle, meddling: Meddling) -> Request {
  match meddling {
    :jack(corner, target) => :jack(corner, target)
    :trim(corner, trim) => :jack(corner, trimmed(vehicle.chassis.jacks[Int(corner)], trim))
    :retract => :retract
    :level => :level
    :blocks(corner, support, count) => :blocks(corner, support, count)
    :books(bay, weight) => :books(bay, weight)
    :rain(rainfall) => :rain(rainfall)
    :wait(seconds) => :wait(seconds)
    :pause(seconds) => :wait(seconds)
    :lower => :lower_lift
    :halt => :halt_lift
  }
}

// Works one jack at a time, in turns, to somewhere near a flat floor.
fn set_jacks_by_hand(edit vehicle: Vehicle, trims: [TrimMm; 4]) {
  flat = leveling.plan(vehicle.chassis) else panic("a site with a reserve has a plan")
  for _ in 0..stroke_mm / 10 {
    for corner in Corner.all {
      target = trimmed(flat[Int(corner)], trims[Int(corner)])
      vehicle.move_jack(
        corner,
        min(vehicle.chassis.jacks[Int(corner)] + 10, target),
      ) catch :twist(_, _) {}
    }
  }
}

// Returns none if the site or the setup doesn't allow the lift.
fn with_lift_down(stop: Stop, setup: Setup) -> Vehicle? {
  var vehicle = parked_at(stop, 2)
  if setup is :on_wheels {
    // These wheels start out nearly level, on ground that's as soft as ever.
    for corner in Corner.all {
      soil = stop.wheels[Int(corner)]
      vehicle.set_ground(corner, :wheel, Patch.new(soil.height / 30, soil.softness))
    }
  }

  if not follow_block_advice(edit vehicle) { return none }
  match setup {
    :on_wheels => {}
    :by_hand(trims) => set_jacks_by_hand(edit vehicle, trims)
    :leveled => vehicle.level()
  }

  vehicle.lower_lift() catch :not_level { return none }
  vehicle.wait(20)
  vehicle
}

test "a lift comes back at any speed, however it was lowered and whatever was done meanwhile" (
  stop: Stop,
  trims: [TrimMm; 4],
  speed: Speed,
  meddlings: Meddlings,
) {
  setup = each(Setup.on_wheels, :by_hand(trims), :leveled)
  var vehicle = with_lift_down(stop, setup) else return
  vehicle.set_speed(each(0, speed))  // Moves are made another way at 0, so it's always tried.
  for meddling in meddlings {
    _ = commands.run(edit vehicle, request_for(vehicle, meddling))
  }

  vehicle.stop()
  bring_lift_back(edit vehicle)
  expect vehicle.lift.is_stowed()
}

test "a lift comes back after the heaviest rain that may fall on it" (
  stop: Stop,
  trims: [TrimMm; 4],
  bays: [BayKg; 6],
) {
  setup = each(Setup.on_wheels, :by_hand(trims), :leveled)
  var vehicle = with_lift_down(stop, setup) else return
  for _ in 0..100 { _ = commands.run(edit vehicle, :rain(1)) }
  vehicle.wait(3_600)
  for bay in Bay.all { vehicle.load_books(bay, bays[Int(bay)]) }

  bring_lift_back(edit vehicle)
  expect vehicle.lift.is_stowed()
}

test "the jacks come back up wherever the wheels alone wouldn't twist the frame too far" (
  stop: Stop,
  seconds: Seconds,
) {
  var vehicle = parked_at(stop, each(1, 2, 4))
  vehicle.level() catch :needs_blocks | :repark { return }
  vehicle.wait(seconds)

  on_wheels = statics.solve(
    per_corner(corner => vehicle.chassis.footing_at(corner, 0)),
    vehicle.chassis.books.corner_weights(),
  )
  if on_wheels.twist.abs() > 25 * mm { return }
  vehicle.retract()
  vehicle.drive()
  expect vehicle.is_driving
}

test "whatever callers ask, a refusal changes nothing and LEVEL never jams" (
  stop: Stop,
  requests: List<Request>,
) {
  var vehicle = parked_at(stop, 4)
  for request in requests {
    before = vehicle
    reply = commands.run(edit vehicle, request)
    if reply.starts_with("OK ") { continue }
    expect vehicle == before
    if request is :level {
      expect not reply.starts_with("ERR twist") and reply != "ERR lift_out"
    }

    if reply.contains("block=") { expect not reply.contains("block=none") }
  }
}
