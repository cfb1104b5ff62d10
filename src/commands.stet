// Carries out a request on the vehicle. Nothing here waits.
must not panic

import ./protocol { Request }
import ./replies
import ./vehicle {
  Refusal, Vehicle, ground_has_sunk, no_new_short_jack_under_lift, keeps_interlocks,
  no_first_short_jack_under_lift, keeps_step_rules, only_softens, spares_rider,
}

// Returns the reply, which for most requests is the status that they leave.
pub fn run(edit vehicle: Vehicle, request: Request) -> Text {
  // RESET swaps in a new vehicle, and moves no part of the old one. A timed move is judged step by
  // step instead. Nothing else is let off.
  spec runs_a_move = request is :wait(_) and (old vehicle).move.is_running()
  claim if request is :reset {
    vehicle == Vehicle.new()
  } else if runs_a_move {
    keeps_step_rules(old vehicle, vehicle) or ground_has_sunk(old vehicle, vehicle)
  } else {
    keeps_interlocks(old vehicle, vehicle) and spares_rider(old vehicle, vehicle)
  }

  claim request is :ground(_, _, _) or no_first_short_jack_under_lift(old vehicle, vehicle)
  claim if request is :rain(_) { only_softens(old vehicle, vehicle) }

  // A block that's put in can raise the lowest flat floor, and so leave another jack short.
  spec adds_blocks = request is :blocks(corner, support, count)
    and count > (old vehicle).chassis.site.patch(corner, support).blocks
  claim request is :ground(_, _, _) | :reset
    or adds_blocks
    or no_new_short_jack_under_lift(old vehicle, vehicle)

  // The ground never dries. Only rain changes its softness, unless it's replaced or left behind.
  claim vehicle.chassis.site.softness() == (old vehicle).chassis.site.softness()
    or request is :rain(_) | :ground(_, _, _) | :drive | :reset

  // Nothing moves that wasn't asked to.
  claim vehicle.chassis.jacks == old vehicle.chassis.jacks
    or request is :jack(_, _) | :level | :retract | :reset
    or runs_a_move
  claim vehicle.lift.travel == old vehicle.lift.travel or request is :wait(_) | :reset
  claim vehicle.is_driving == old vehicle.is_driving or request is :drive | :park | :reset
  claim if vehicle.lift.is_running() and vehicle.lift.motor != old vehicle.lift.motor {
    request is :lower_lift | :stow_lift
  }

  // The lift stays where it is during a move, and a move that has ended never resumes.
  claim if (old vehicle).move.is_running() {
    vehicle.lift == old vehicle.lift or request is :reset
  } else {
    not vehicle.move.is_running() or request is :jack(_, _) | :level | :retract
  }

  claim if request is :stop { not vehicle.move.is_running() }
  claim vehicle.speed == old vehicle.speed or request is :pump(_) | :reset

  // A request that isn't answered with OK changes nothing.
  claim result.starts_with("OK ") or vehicle == old vehicle
  claim terminates

  carry_out(edit vehicle, request) catch refusal { replies.refusal(vehicle, refusal) }
}

fn carry_out(edit vehicle: Vehicle, request: Request) -> Text fails Refusal {
  match request {
    :ground(corner, support, patch) => vehicle.set_ground(corner, support, patch)
    :books(bay, weight) => vehicle.load_books(bay, weight)
    :rain(rainfall) => vehicle.rain(rainfall)
    :wait(seconds) => vehicle.wait(seconds)
    :reset => vehicle = Vehicle.new()
    :blocks(corner, support, count) => vehicle.set_blocks(corner, support, count)
    :jack(corner, target) => vehicle.move_jack(corner, target)
    :level => vehicle.level()
    :retract => vehicle.retract()
    :pump(speed) => vehicle.set_speed(speed)
    :stop => vehicle.stop()
    :lower_lift => vehicle.lower_lift()
    :stow_lift => vehicle.stow_lift()
    :halt_lift => vehicle.halt_lift()
    :drive => vehicle.drive()
    :park => vehicle.park()
    :status => {}
    :supports(support) => return replies.supports(vehicle, support)
  }

  replies.status(vehicle)
}
