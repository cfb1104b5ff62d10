// The bookmobile as callers see it, and the interlocks between its parts.
must not panic

part vehicle/rules, proofs/vehicle
part vehicle/world, vehicle/time, vehicle/driving, vehicle/lift_controls, vehicle/blocks
part vehicle/jacks, vehicle/steps, vehicle/timed_moves

import ./books { Bay, BayKg }
import ./chassis { Chassis, Extension, spares_frame }
import ./corners { Corner }
import ./ground { Blocks, Patch, Rainfall, Support }
import ./leveling
import ./lift { Lift }
import ./pump { Kind, Move, Speed }

pub type Vehicle {
  pub readonly chassis: Chassis = Chassis.new(),
  pub readonly lift: Lift = Lift.new(),
  pub readonly is_driving: Bool = false,
  pub readonly speed: Speed = 0,
  pub readonly move: Move = :idle,
}
  // It drives only with every jack at exactly zero and the lift stowed.
  claim if @is_driving {
    @chassis.jacks == [0; 4] and @lift.travel == 0 and @lift.motor is :off
  }

  // The lift runs only while the floor is level.
  claim if @lift.is_running() { @chassis.is_level() }

  // While a move is running, the lift doesn't run and the vehicle doesn't drive.
  claim if @move.is_running() { @speed > 0 and not @lift.is_running() and not @is_driving }

  // JACK and RETRACT never extend one jack and draw up another, so their steps are judged alike.
  claim if @move is :running(:by_hand, targets) { goes_one_way(@chassis.jacks, targets) }

  // A timed move is judged step by step instead, since the ground shifts under it.
  claim every method except [wait, tick, advance_move, take_step] {
    keeps_interlocks(old self, self)
  }

  // The lift goes out only while no jack is short, and then only new ground can make a first one
  // short.
  claim every method except [set_ground] { no_first_short_jack_under_lift(old self, self) }

  // Once one is short, a block that goes in can make another short too, as new ground can.
  claim every method except [set_ground, set_blocks, put_blocks_in] {
    no_new_short_jack_under_lift(old self, self)
  }

  // The ground never dries.
  claim every method except [rain, set_ground, drive] {
    @chassis.site.softness() == (old @chassis).site.softness()
  }

  // This is about whole commands, so it leaves out the private steps that they try on a copy.
  claim every pub method except [wait] { spares_rider(old self, self) }

pub type Refusal =
  | twist(reach: [Extension; 4], low: [Corner; 2])  // The jacks could have got as far as `reach`.
  | lift_out
  | needs_blocks
  | repark  // Even a full stack of blocks wouldn't be enough.
  | not_level
  | lift_running
  | jacks_moving
  | driving
  | jacks_down
  | no_room
  | under_load

pub fn Vehicle.new() -> Vehicle {
  // It's empty and parked on flat, hard ground, with its jacks at zero and its lift stowed.
  claim result.chassis.books.bays == [0; 6] and not result.is_driving
  claim every corner: Corner {
    every support: Support {
      result.chassis.site.patch(corner, support) == Patch.new(0, 0)
    }
  }

  claim result.chassis.jacks == [0; 4] and result.lift.travel == 0 and result.lift.motor is :off
  claim result.speed == 0 and result.move is :idle

  Vehicle {}
}

// ## Checks that several commands share

fn Vehicle.check_no_move(self) fails Refusal {
  if @move.is_running() { fail Refusal.jacks_moving }
}

// Jacks and blocks are left alone during a move, on the road, and while someone may be riding the
// lift.
fn Vehicle.check_at_rest(self) fails Refusal {
  @check_no_move()
  if @is_driving { fail Refusal.driving }
  if @lift.is_running() { fail Refusal.lift_running }
}

spec fn Vehicle.is_at_rest(self) -> Bool {
  not @move.is_running() and not @is_driving and not @lift.is_running()
}

// A lift that's out relies on each jack's reserve to get back.
fn Vehicle.check_reserve_is_kept(self, changed: Chassis) fails Refusal {
  claim succeeds == (@lift.is_stowed() or leveling.no_new_short_jack(@chassis, changed))

  loses_reserve = Corner.all.any(corner => {
    leveling.jack_has_reserve(@chassis, corner) and not leveling.jack_has_reserve(changed, corner)
  })

  if loses_reserve and not @lift.is_stowed() { fail Refusal.lift_out }
}

// What to do about a site where some jack has no reserve.
fn Vehicle.site_refusal(self) -> Refusal {
  // So the refusal always has a jack to name.
  proved require not leveling.has_reserve(@chassis)

  // Nobody is sent to another spot if blocks would do, or sent for blocks that won't.
  claim result == if leveling.is_beyond_blocks(@chassis) { :repark } else { :needs_blocks }

  needs_too_many = Corner.all.any(corner => {
    leveling.blocks_needed(@chassis, corner) is some(count) and count > ground.max_blocks
  })

  if needs_too_many { :repark } else { :needs_blocks }
}
