// Whole stops on generated ground, for what no single claim covers.
import ./commands
import ./corners { mm, per_corner }
import ./ground { HeightMm, Softness }
import ./protocol { Request }
import ./statics

data Soil { height: HeightMm, softness: Softness }
data Stop { wheels: [Soil; 4], jacks: [Soil; 4], bays: [BayKg; 6] }

// Most full-size sites can't be leveled at all, so each is also tried at a half and a quarter.
fn parked_at(stop: Stop, divisor: Int) -> Vehicle {
  var vehicle = Vehicle.new()
  for bay in Bay.all { vehicle.load_books(bay, stop.bays[Int(bay)]) }
  for corner in Corner.all {
    for (support, soils) in [(Support.wheel, stop.wheels), (Support.jack, stop.jacks)] {
      soil = soils[Int(corner)]
      vehicle.set_ground(corner, support, Patch.new(soil.height / divisor, soil.softness))
    }
  }

  vehicle
}

// Puts down the blocks that the vehicle asks for, and returns false if they won't stack or fit.
fn follow_block_advice(edit vehicle: Vehicle) -> Bool {
  for corner in Corner.all {
    count = leveling.blocks_needed(vehicle.chassis, corner) else continue
    vehicle.set_blocks(corner, :jack, Blocks.of(count) else return false) catch :no_room {
      return false
    }
  }

  true
}

test "the blocks asked for are enough, and LEVEL then makes the floor flat" (stop: Stop) {
  var vehicle = parked_at(stop, each(1, 2, 4))
  if not follow_block_advice(edit vehicle) { return }
  vehicle.level()
  expect vehicle.lift_refusal() is none

  heights = Corner.all.map(corner => vehicle.chassis.stance().height(corner)).sorted()
  expect heights[3] - heights[0] < 2 * mm
}

test "a lift that was lowered can be brought back, however long the ground sinks" (
  stop: Stop,
  waits: [Seconds; 2],
) {
  var vehicle = parked_at(stop, each(1, 2, 4))
  if not follow_block_advice(edit vehicle) { return }
  vehicle.level()
  vehicle.lower_lift()
  for seconds in waits {
    vehicle.wait(seconds)
    vehicle.halt_lift()
    vehicle.level()
  }

  // Each try gains at least a second, unless the floor was on the very edge of level.
  for _ in 0..40 {
    vehicle.level()
    vehicle.stow_lift()
    vehicle.wait(20)
    if vehicle.lift.is_stowed() { break }
  }

  expect vehicle.lift.is_stowed()
}

test "the jacks come back up wherever the wheels alone wouldn't twist the frame too far" (
  stop: Stop,
  seconds: Seconds,
) {
  var vehicle = parked_at(stop, each(1, 2, 4))
  vehicle.level() catch :needs_blocks | :repark { return }
  vehicle.wait(seconds)

  on_wheels = statics.solve(
    per_corner(corner => vehicle.chassis.footing_at(corner, 0)),
    vehicle.chassis.books.corner_weights(),
  )
  if on_wheels.twist.abs() > 25 * mm { return }
  vehicle.retract()
  vehicle.drive()
  expect vehicle.is_driving
}

test "whatever callers ask, a refusal changes nothing and LEVEL never jams" (
  stop: Stop,
  requests: List<Request>,
) {
  var vehicle = parked_at(stop, 4)
  for request in requests {
    before = vehicle
    reply = commands.run(edit vehicle, request)
    if reply.starts_with("OK ") { continue }
    expect vehicle == before
    if request is :level {
      expect not reply.starts_with("ERR twist") and reply != "ERR lift_out"
    }

    if reply.contains("block=") { expect not reply.contains("block=none") }
  }
}
