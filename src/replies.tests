// Reads replies as a tablet would, and compares them with the vehicle that they describe.
import ./commands
import ./protocol { Request }

// Generated requests are often refused, which does no harm, since any vehicle will do here.
fn vehicle_after_trying(requests: [Request]) -> Vehicle {
  var vehicle = Vehicle.new()
  for request in requests { _ = commands.run(edit vehicle, request) }

  vehicle
}

fn field(reply: Str, name: Str) -> Text {
  reply.words().filter_map(word => word.strip_prefix("{name}=")).first() else panic("no such field")
}

fn item(reply: Str, name: Str, corner: Corner) -> Text {
  field(reply, name).split(',').get(Int(corner)) else panic("too few values")
}

// Whether the text gives `amount / unit` to the nearest tenth. Pitch and roll have already lost a
// micrometre in each metre.
fn reads_as(text: Str, amount: Int, unit: Int) -> Bool {
  text.to_float() is some(number) and (number - F64(amount) / F64(unit)).abs() < 0.0511
}

test "the status gives the floor's tilt and twist, with their signs" (requests: List<Request>) {
  vehicle = vehicle_after_trying(requests)
  reply = status(vehicle)
  [fl, fr, rl, rr] = corners.per_corner(corner => vehicle.chassis.stance().height(corner))
  expect reads_as(field(reply, "pitch"), (fl + fr - rl - rr) / 2, 5 * mm)
  expect reads_as(field(reply, "roll"), (fl + rl - fr - rr) / 2, 2 * mm)
  expect reads_as(field(reply, "twist"), fl + rr - fr - rl, mm)
}

test "the status says what the interlocks go by" (requests: List<Request>) {
  vehicle = vehicle_after_trying(requests)
  reply = status(vehicle)
  expect (field(reply, "level") == "yes") == vehicle.chassis.is_level()
  expect (field(reply, "driving") == "yes") == vehicle.is_driving
  expect (field(reply, "lift") == "stowed") == vehicle.lift.is_stowed()
  expect field(reply, "travel").to_int() == vehicle.lift.travel
  for corner in Corner.all {
    expect item(reply, "jacks", corner).to_int() == vehicle.chassis.jacks[Int(corner)]
  }
}

test "lift_use foretells the answer to LIFT lower" (requests: List<Request>) {
  vehicle = vehicle_after_trying(requests)
  var tried = copy vehicle
  tried.lower_lift() catch reason {
    expect refusal(vehicle, reason).words().get(1) == field(status(vehicle), "lift_use")
    return
  }

  expect field(status(vehicle), "lift_use") == "ok"
}

test "SUPPORTS describes the supports that were asked for" (
  requests: List<Request>,
  support: Support,
) {
  vehicle = vehicle_after_trying(requests)
  reply = supports(vehicle, support)
  for corner in Corner.all {
    load = vehicle.chassis.stance().load(corner, support)
    patch = vehicle.chassis.site.patch(corner, support)
    expect (item(reply, "contact", corner) == "yes") == (load > 0)
    expect reads_as(item(reply, "load", corner), load, kg)
    expect reads_as(item(reply, "gap", corner), vehicle.chassis.gap(corner, support), mm)
    expect reads_as(item(reply, "sunk", corner), patch.sunk, mm)
    expect item(reply, "blocks", corner).to_int() == patch.blocks
  }
}
