// The text of replies. A list has one value for each corner, in the order FL, FR, RL, RR.
import ./corners { Corner, kg, mm }
import ./ground { Support }
import ./leveling
import ./lift { Lift }
import ./pump { Move }
import ./vehicle { Refusal, Vehicle }

pub fn status(vehicle: Vehicle) -> Text {
  stance = vehicle.chassis.stance()
  var reply = ok([
    "level={yes_or_no(stance.is_level())}",
    "pitch={to_tenths(stance.pitch(), 1_000)}",
    "roll={to_tenths(stance.roll(), 1_000)}",
    "twist={to_tenths(stance.twist, mm)}",
    "jacks={numbers(vehicle.chassis.jacks)}",
    "lift={lift_state(vehicle.lift)}",
    "travel={vehicle.lift.travel}",
    "lift_use={if vehicle.lift_refusal() is some(reason) { code(reason) } else { "ok" }}",
    "block={blocks_needed(vehicle)}",
    "driving={yes_or_no(vehicle.is_driving)}",
  ])
  if vehicle.speed > 0 {
    reply.add(" pump={vehicle.speed} {move_fields(vehicle.move)}")
  }

  reply
}

pub fn supports(vehicle: Vehicle, support: Support) -> Text {
  chassis = vehicle.chassis
  stance = chassis.stance()
  ok([
    "contact={list(corner => yes_or_no(stance.load(corner, support) > 0))}",
    "load={list(corner => to_tenths(stance.load(corner, support), kg))}",
    "gap={list(corner => to_tenths(chassis.gap(corner, support), mm))}",
    "sunk={list(corner => to_tenths(chassis.site.patch(corner, support).sunk, mm))}",
    "blocks={list(corner => "{chassis.site.patch(corner, support).blocks}")}",
  ])
}

pub fn refusal(vehicle: Vehicle, reason: Refusal) -> Text {
  match reason {
    :twist(reach, [a, b]) => "ERR {code(reason)} reach={numbers(reach)} low={a.code},{b.code}"
    :needs_blocks | :repark => "ERR {code(reason)} block={blocks_needed(vehicle)}"
    :lift_out | :not_level | :lift_running | :jacks_moving | :driving | :jacks_down | :no_room
      | :under_load => "ERR {code(reason)}"
  }
}

table code(reason: Refusal) -> Str {
  :twist(_, _)  => "twist"
  :lift_out     => "lift_out"
  :needs_blocks => "needs_blocks"
  :repark       => "repark"
  :not_level    => "not_level"
  :lift_running => "lift_running"
  :jacks_moving => "jacks_moving"
  :driving      => "driving"
  :jacks_down   => "jacks_down"
  :no_room      => "no_room"
  :under_load   => "under_load"
}

fn lift_state(platform: Lift) -> Str {
  match platform.motor {
    :lowering => "lowering"
    :stowing => "stowing"
    :off if platform.travel == 0 => "stowed"
    :off if platform.travel == lift.full_travel => "down"
    :off => "halted"
  }
}

fn move_fields(move: Move) -> Text {
  match move {
    :idle => "move=none target=none"
    :running(_, targets) => "move=running target={numbers(targets)}"
    :ended(ending) => "move={ending.name} target=none"
  }
}

// Names each jack that needs more blocks, with how many it needs in all, as in "FL:2,RL:1".
fn blocks_needed(vehicle: Vehicle) -> Text {
  needs = Corner.all.filter_map(corner => {
    leveling.blocks_needed(vehicle.chassis, corner).map(count => "{corner.code}:{count}")
  })

  if needs.is_empty() { "none" } else { needs.join(",") }
}

fn ok(fields: [Text]) -> Text { "OK {fields.join(" ")}" }

fn list(value_at: fn(Corner) -> Text) -> Text { Corner.all.map(value_at).join(",") }

fn numbers<T: Shown>(values: [T; 4]) -> Text { list(corner => "{values[Int(corner)]}") }

fn yes_or_no(is_true: Bool) -> Text {
  if is_true { "yes" } else { "no" }
}

// Writes `amount / unit` to the nearest tenth.
fn to_tenths(amount: Int, unit: Int) -> Text {
  require -100_000 * mm <= amount <= 100_000 * mm and 0 < unit <= mm

  tenths = (amount.abs() * 10 + unit / 2) / unit
  sign = if amount < 0 and tenths > 0 { "-" } else { "" }
  "{sign}{tenths / 10}.{tenths % 10}"
}

expect [1_249, 1_250, -1_250, -49].map(amount => to_tenths(amount, 1_000))
  == ["1.2", "1.3", "-1.3", "0.0"]
