// The bookmobile as callers see it, and the interlocks between its parts.
must not panic

part vehicle/jacks, vehicle/steps, vehicle/timed_moves, proofs/vehicle

import ./books { Bay, BayKg }
import ./chassis { Chassis, Extension, spares_frame }
import ./corners { Corner }
import ./ground { Blocks, Patch, Rainfall, Support }
import ./leveling
import ./lift { Lift }
import ./pump { Kind, Move, Speed }

pub type Vehicle {
  pub readonly chassis: Chassis = Chassis.new(),
  pub readonly lift: Lift = Lift.new(),
  pub readonly is_driving: Bool = false,
  pub readonly speed: Speed = 0,
  pub readonly move: Move = :idle,
}
  // It drives only with every jack at exactly zero and the lift stowed.
  claim if @is_driving {
    @chassis.jacks == [0; 4] and @lift.travel == 0 and @lift.motor is :off
  }

  // The lift runs only while the floor is level.
  claim if @lift.is_running() { @chassis.is_level() }

  // While a move is running, the lift doesn't run and the vehicle doesn't drive.
  claim if @move.is_running() { @speed > 0 and not @lift.is_running() and not @is_driving }

  // JACK and RETRACT never extend one jack and draw up another, so their steps are judged alike.
  claim if @move is :running(:by_hand, targets) { goes_one_way(@chassis.jacks, targets) }

  // A timed move is judged step by step instead, since the ground shifts under it.
  claim every method except [wait, tick, advance_move, take_step] {
    keeps_interlocks(old self, self)
  }

  // Only new ground can take away the jacks' reserve.
  claim every method except [set_ground] { keeps_reserve(old self, self) }

  // Each jack keeps its own, even while another is short. set_blocks has its own claim on that.
  claim every method except [set_ground, set_blocks] { keeps_each_reserve(old self, self) }

  // The ground never dries.
  claim every method except [rain, set_ground, drive] {
    @chassis.site.softness() == (old @chassis).site.softness()
  }

  // This is about whole commands, so it leaves out the private steps that they try on a copy.
  claim every pub method except [wait] { spares_rider(old self, self) }

// The rules about a change. commands.stet claims them too, since code outside this module could
// replace the whole vehicle without calling a method.
pub spec fn keeps_interlocks(before: Vehicle, after: Vehicle) -> Bool {
  has_moved_a_jack = after.chassis.jacks != before.chassis.jacks
  was_level = before.chassis.is_level()

  // The lift moves only from a level floor.
  (after.lift.travel == before.lift.travel or was_level)
    // No jack leaves the frame twisted past its limit.
    and (not has_moved_a_jack or spares_frame(before.chassis, after.chassis))
    // While the lift is out, no jack tips a level floor.
    and (not has_moved_a_jack
      or after.lift.is_stowed()
      or not was_level
      or after.chassis.is_level())
}

// The lift goes out only with a reserve, which is kept for as long as it's out.
pub spec fn keeps_reserve(before: Vehicle, after: Vehicle) -> Bool {
  after.lift.is_stowed()
    or leveling.has_reserve(after.chassis)
    or (not before.lift.is_stowed() and not leveling.has_reserve(before.chassis))
}

// While the lift is out, a jack that has its reserve keeps it.
pub spec fn keeps_each_reserve(before: Vehicle, after: Vehicle) -> Bool {
  before.lift.is_stowed() or leveling.no_jack_falls_short(before.chassis, after.chassis)
}

// While the lift is out, the jacks leave the pitch and the roll each within 10 mm per metre, or
// else no further from zero than they found it. While some jack is short, drawing up is let off.
pub spec fn spares_rider(before: Vehicle, after: Vehicle) -> Bool {
  was = before.chassis.stance()
  now = after.chassis.stance()

  after.chassis.jacks == before.chassis.jacks
    or before.lift.is_stowed()
    or (only_draws_up(before.chassis.jacks, after.chassis.jacks)
      and not leveling.has_reserve(before.chassis))
    or ((now.pitch().abs() <= 10_000 or now.pitch().abs() <= was.pitch().abs())
      and (now.roll().abs() <= 10_000 or now.roll().abs() <= was.roll().abs()))
}

// All that rain may do. Nothing moves, no load shifts, and no ground gets harder or softer
// than 100.
pub spec fn only_softens(before: Vehicle, after: Vehicle) -> Bool {
  after.chassis.stance() == before.chassis.stance()
    and after.chassis.jacks == before.chassis.jacks
    and after.lift == before.lift
    and after.move == before.move
    and every corner: Corner {
      every support: Support {
        was = before.chassis.site.patch(corner, support)
        now = after.chassis.site.patch(corner, support)
        now.surface() == was.surface() and was.softness <= now.softness <= 100
      }
    }
}

pub type Seconds = Int where 0 <= it <= 86_400

pub type Refusal =
  | twist(reach: [Extension; 4], low: [Corner; 2])  // The jacks could have got as far as `reach`.
  | lift_out
  | needs_blocks
  | repark  // Even a full stack of blocks wouldn't be enough.
  | not_level
  | lift_running
  | jacks_moving
  | driving
  | jacks_down
  | no_room
  | under_load

pub fn Vehicle.new() -> Vehicle {
  // It's empty and parked on flat, hard ground, with its jacks at zero and its lift stowed.
  claim result.chassis.books.bays == [0; 6] and not result.is_driving
  claim every corner: Corner {
    every support: Support {
      result.chassis.site.patch(corner, support) == Patch.new(0, 0)
    }
  }

  claim result.chassis.jacks == [0; 4] and result.lift.travel == 0 and result.lift.motor is :off
  claim result.speed == 0 and result.move is :idle

  Vehicle {}
}

// ## What happens to the vehicle

pub fn Vehicle.load_books(edit self, bay: Bay, weight: BayKg) {
  claim @chassis.books.bays[Int(bay)] == weight
  claim if @chassis.is_level() { @lift == old @lift }

  @chassis.load_books(bay, weight)
  if not @chassis.is_level() { @lift.halt() }
}

pub fn Vehicle.set_ground(edit self, corner: Corner, support: Support, patch: Patch) {
  claim @chassis.site.patch(corner, support) == patch
  claim if @chassis.is_level() { @lift == old @lift }

  @chassis.set_ground(corner, support, patch)
  if not @chassis.is_level() { @lift.halt() }
}

// Softer ground could let a jack sink out of reach, which would strand a lift that's out.
pub fn Vehicle.rain(edit self, rainfall: Rainfall) fails Refusal {
  spec wanted = (old @chassis).after_rain(rainfall)
  claim fails
    == (not (old @lift).is_stowed() and not leveling.no_jack_falls_short(old @chassis, wanted))
  claim if succeeds { self == Vehicle { ..old self, chassis: wanted } } else { self == old self }

  var soaked = copy @chassis
  soaked.rain(rainfall)
  @check_reserve_is_kept(soaked)
  @chassis = soaked
}

pub fn Vehicle.wait(edit self, seconds: Seconds) {
  // A lift never starts by itself, or turns back.
  claim not @lift.is_running() or @lift.motor == old @lift.motor
  claim (old @lift).is_running() or @lift == old @lift

  // Nothing but sinking ground can hold up a lift that is on its way back.
  claim if (old @lift).motor is :stowing and seconds >= old @lift.travel {
    @lift.is_stowed() or @chassis.site.sunk() > (old @chassis).site.sunk()
  }

  // Waiting moves a jack only by the steps of a running move, and never starts or resumes one.
  claim never uses Chassis.nudge except [Vehicle.take_step]
  claim (old @move).is_running() or (@chassis.jacks == old @chassis.jacks and @move == old @move)
  claim (old @move).is_running() or keeps_interlocks(old self, self)

  // However long the wait, only sinking ground can do what a step may not.
  claim keeps_step_rules(old self, self) or @chassis.site.sunk() > (old @chassis).site.sunk()

  // A move gets nearer its end unless the ground sinks, which it can't do for ever.
  claim if @move.is_running() and @chassis.site.sunk() <= (old @chassis).site.sunk() {
    @steps_left() <= (old self).steps_left() - seconds
  }

  claim @chassis.site.sunk() >= (old @chassis).site.sunk()
  claim if leveling.has_reserve(old @chassis) { leveling.has_reserve(@chassis) }

  // In a longer wait, the floor may sink again after a LEVEL has ended.
  claim if seconds == 1 { ends_level(old self, self) }
  claim if (old self).is_leveling() and leveling.has_reserve(old @chassis) {
    @is_leveling() or @move == :ended(:done)
  }

  if @is_driving { return }  // Nothing stands on the next stop's ground yet.
  for second in 0..seconds {
    invariant @chassis.site.sunk() >= (old @chassis).site.sunk()
    invariant (old @lift).is_running() or @lift == old @lift  // No second starts the lift,
    invariant not @lift.is_running() or @lift.motor == old @lift.motor  // or turns it back.

    // While the ground stays put, the seconds' steps add up.
    invariant (old @move).is_running()
      or (@chassis.jacks == old @chassis.jacks and @move == old @move)
    invariant if (old @move).is_running() and @chassis.site.sunk() == (old @chassis).site.sunk() {
      only_the_move_differs(old self, self)
    }

    invariant keeps_step_rules(old self, self) or @chassis.site.sunk() > (old @chassis).site.sunk()

    // Each of those seconds brings the jacks at least a step nearer.
    invariant if @move.is_running() and @chassis.site.sunk() == (old @chassis).site.sunk() {
      @steps_left() <= (old self).steps_left() - second
    }

    // The reserve lasts, so a LEVEL always has somewhere to go.
    invariant leveling.no_jack_falls_short(old @chassis, @chassis)
    invariant if second == 0 { self == old self }
    invariant if second == 1 { ends_level(old self, self) }  // This is for WAIT 1.

    // In a longer wait, such a LEVEL is either still running or done.
    invariant if (old self).is_leveling() and leveling.has_reserve(old @chassis) {
      @is_leveling() or @move == :ended(:done)
    }

    invariant if (old @lift).motor is :stowing
        and @chassis.site.sunk() == (old @chassis).site.sunk() {
      @lift.is_stowed() or (@lift.motor is :stowing and @lift.travel == old @lift.travel - second)
    }

    before = self
    @tick()
    if self == before { return }  // Everything has come to rest.
  }
}

// Lets one second pass.
fn Vehicle.tick(edit self) {
  require not @is_driving

  // The lift moves only in a second that both begins and ends with a level floor.
  claim @lift.travel == old @lift.travel or ((old @chassis).is_level() and @chassis.is_level())
  claim leveling.no_jack_falls_short(old @chassis, @chassis)

  // A lift never starts by itself, or turns back.
  claim (old @lift).is_running() or @lift == old @lift
  claim not @lift.is_running() or @lift.motor == old @lift.motor

  // Only sinking ground holds up a lift that is on its way back.
  claim if (old @lift).motor is :stowing and @chassis.site.sunk() == (old @chassis).site.sunk() {
    @lift.is_stowed() or (@lift.motor is :stowing and @lift.travel == old @lift.travel - 1)
  }

  // The second's steps are judged by the ground as it is once it has settled.
  spec settled = leveling.settled(old @chassis)
  claim @chassis == settled.with_jacks(@chassis.jacks)
  claim if (old @move).is_running() {
    keeps_step_rules(Vehicle { ..old self, chassis: settled }, self)
      and only_the_move_differs(Vehicle { ..old self, chassis: settled }, self)
  } else {
    @chassis == settled and @move == old @move
  }

  claim ends_level(old self, self)
  claim if @move.is_running() and @chassis.site.sunk() == (old @chassis).site.sunk() {
    @steps_left() < (old self).steps_left()
  }

  proof leveling.settling_keeps_the_reserve(@chassis)
  @chassis.settle()
  if not @chassis.is_level() { @lift.halt() }
  @lift.advance()
  @advance_move()
}

// ## Driving

// Leaves the stop's ground and blocks behind. Ground that's described from now on is the next
// stop's.
pub fn Vehicle.drive(edit self) fails Refusal {
  claim succeeds
    == (old @chassis.jacks == [0; 4] and (old @lift).is_stowed() and not (old @move).is_running())
  claim if succeeds { @is_driving } else { self == old self }

  @check_no_move()
  if @is_driving { return }
  if not @lift.is_stowed() { fail Refusal.lift_out }
  if @chassis.jacks != [0; 4] { fail Refusal.jacks_down }
  @chassis.leave_site()
  @is_driving = true
}

pub fn Vehicle.park(edit self) { @is_driving = false }

// ## The lift

// Why the lift can't be lowered now, or none if it can.
pub fn Vehicle.lift_refusal(self) -> Refusal? {
  if @move.is_running() { return :jacks_moving }
  if @is_driving { return :driving }
  if not leveling.has_reserve(@chassis) { return @site_refusal() }
  if not @chassis.is_level() { return :not_level }
  none
}

pub fn Vehicle.lower_lift(edit self) fails Refusal {
  claim succeeds
    == (not old @is_driving
      and not (old @move).is_running()
      and (old @chassis).is_level()
      and leveling.has_reserve(old @chassis))
  claim if fails { self == old self }
  claim if fails :repark { leveling.is_beyond_blocks(@chassis) }
  claim if fails :needs_blocks { leveling.can_be_blocked(@chassis) }

  if @lift_refusal() is some(refusal) { fail refusal }
  @lift.lower()
}

pub fn Vehicle.stow_lift(edit self) fails Refusal {
  // A level floor and still jacks are all that it takes to bring the lift back.
  claim succeeds
    == (((old @chassis).is_level() and not (old @move).is_running()) or (old @lift).is_stowed())
  claim if fails { self == old self }

  if @lift.is_stowed() { return }
  @check_no_move()
  if not @chassis.is_level() { fail Refusal.not_level }
  @lift.stow()
}

pub fn Vehicle.halt_lift(edit self) {
  // It stops where it is, whichever way it was going.
  claim not @lift.is_running() and @lift.travel == old @lift.travel

  @lift.halt()
}

// ## Blocks

// Blocks are slid in and out by hand, so they never lift the vehicle or drop it.
pub fn Vehicle.set_blocks(edit self, corner: Corner, support: Support, blocks: Blocks)
    fails Refusal {
  spec before = old @chassis
  spec wanted = before.with_blocks(corner, support, blocks)
  spec extra = blocks - before.site.patch(corner, support).blocks
  spec are_loose = before.stance().load(corner, support) == 0
    and (before.stance().twist.abs() <= 25_000_000 or wanted.stance().is_still_at(before.stance()))

  // Blocks come out only if they're loose, and go in only if there's 50 mm of air for each.
  claim succeeds
    == ((old self).is_at_rest()
      and (extra >= 0 or are_loose)
      and extra * 50_000_000 <= before.gap(corner, support)
      and ((old @lift).is_stowed()
        or leveling.no_jack_falls_short(before, wanted)
        or (extra > 0 and not leveling.has_reserve(before))))
  claim if succeeds { self == Vehicle { ..old self, chassis: wanted } } else { self == old self }

  // Taking blocks out leaves every jack the reserve that it had.
  claim if extra <= 0 { keeps_each_reserve(old self, self) }

  // No corner moves by as much as 0.01 mm, however twisted the frame is.
  claim @chassis.stance().is_still_at(before.stance())

  @check_at_rest()
  added = blocks - @chassis.site.patch(corner, support).blocks
  if added < 0 and @chassis.stance().load(corner, support) > 0 { fail Refusal.under_load }
  if added * ground.block_height > @chassis.gap(corner, support) { fail Refusal.no_room }

  proof chassis.idle_blocks_move_nothing(@chassis, corner, support, blocks)
  var changed = copy @chassis
  changed.set_blocks(corner, support, blocks)

  // Past the twist limit the vehicle can balance on two corners, and lean on blocks with no load.
  if added < 0 and changed.stance().has_moved_from(@chassis.stance()) { fail Refusal.under_load }

  // While a jack is short, blocks may go in even where that leaves another one short.
  if added < 0 or leveling.has_reserve(@chassis) { @check_reserve_is_kept(changed) }
  @chassis = changed
}

// ## Checks that several commands share

fn Vehicle.check_no_move(self) fails Refusal {
  if @move.is_running() { fail Refusal.jacks_moving }
}

// Jacks and blocks are left alone during a move, on the road, and while someone may be riding the
// lift.
fn Vehicle.check_at_rest(self) fails Refusal {
  @check_no_move()
  if @is_driving { fail Refusal.driving }
  if @lift.is_running() { fail Refusal.lift_running }
}

spec fn Vehicle.is_at_rest(self) -> Bool {
  not @move.is_running() and not @is_driving and not @lift.is_running()
}

// A lift that's out relies on each jack's reserve to get back.
fn Vehicle.check_reserve_is_kept(self, changed: Chassis) fails Refusal {
  loses_reserve = Corner.all.any(corner => {
    leveling.jack_has_reserve(@chassis, corner) and not leveling.jack_has_reserve(changed, corner)
  })

  if loses_reserve and not @lift.is_stowed() { fail Refusal.lift_out }
}

// What to do about a site where some jack has no reserve.
fn Vehicle.site_refusal(self) -> Refusal {
  // So the refusal always has a jack to name.
  proved require not leveling.has_reserve(@chassis)

  // Nobody is sent to another spot if blocks would do, or sent for blocks that won't.
  claim result == if leveling.is_beyond_blocks(@chassis) { :repark } else { :needs_blocks }

  needs_too_many = Corner.all.any(corner => {
    leveling.blocks_needed(@chassis, corner) is some(count) and count > ground.max_blocks
  })

  if needs_too_many { :repark } else { :needs_blocks }
}
