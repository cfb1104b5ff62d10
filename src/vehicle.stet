// The bookmobile as callers see it, and the interlocks between its parts.
must not panic

import ./books { Bay, BayKg }
import ./chassis { Chassis, Extension, spares_frame }
import ./corners { Corner }
import ./ground { Blocks, Patch, Support }
import ./leveling

pub type Vehicle { pub readonly chassis: Chassis = Chassis.new() }
  // No command that moves a jack leaves the frame twisted past its limit.
  claim every method {
    @chassis.jacks == old @chassis.jacks or spares_frame(old @chassis, @chassis)
  }

pub type Seconds = Int where 0 <= it <= 86_400

pub type Refusal =
  | twist(reach: [Extension; 4])  // The jacks could have got as far as `reach`.
  | needs_blocks
  | repark  // Even a full stack of blocks wouldn't be enough.
  | no_room
  | under_load

pub fn Vehicle.new() -> Vehicle { Vehicle {} }

// ## What happens to the vehicle

pub fn Vehicle.load_books(edit self, bay: Bay, weight: BayKg) { @chassis.load_books(bay, weight) }

pub fn Vehicle.set_ground(edit self, corner: Corner, support: Support, patch: Patch) {
  @chassis.set_ground(corner, support, patch)
}

pub fn Vehicle.wait(edit self, seconds: Seconds) {
  for _ in 0..seconds {
    before = self
    @tick()
    if self == before { return }  // Everything has come to rest.
  }
}

// Lets one second pass.
fn Vehicle.tick(edit self) { @chassis.settle() }

// ## Blocks

// Blocks are slid in and out by hand, so they never lift the vehicle or drop it.
pub fn Vehicle.set_blocks(edit self, corner: Corner, support: Support, blocks: Blocks)
    fails Refusal {
  claim if fails { self == old self }

  added = blocks - @chassis.site.patch(corner, support).blocks
  if added < 0 and @chassis.stance().load(corner, support) > 0 { fail Refusal.under_load }
  if added * ground.block_height > @chassis.gap(corner, support) { fail Refusal.no_room }
  @chassis.set_blocks(corner, support, blocks)
}

// ## Jacks

pub fn Vehicle.move_jack(edit self, corner: Corner, target: Extension) fails Refusal {
  claim if succeeds { @chassis.jacks[Int(corner)] == target }
  claim if fails { self == old self }

  var targets = copy @chassis.jacks
  targets[Int(corner)] = target
  @move_jacks(targets)
}

pub fn Vehicle.retract(edit self) fails Refusal {
  claim if succeeds { @chassis.jacks == [0; 4] }
  claim if fails { self == old self }

  @move_jacks([0; 4])
}

pub fn Vehicle.level(edit self) fails Refusal {
  claim if succeeds { @is_level() }
  claim if fails { self == old self }

  targets = leveling.plan(@chassis) else fail @site_refusal()
  var trial = copy self
  trial.move_toward(targets)
  if not trial.is_level() { fail Refusal.twist(trial.chassis.jacks) }
  self = trial
}

pub fn Vehicle.is_level(self) -> Bool { @chassis.stance().is_level() }

// What to do about a site where some jack has no reserve.
fn Vehicle.site_refusal(self) -> Refusal {
  needs_too_many = Corner.all.any(corner => {
    leveling.blocks_needed(@chassis, corner) is some(count) and count > ground.max_blocks
  })

  if needs_too_many { :repark } else { :needs_blocks }
}

// The whole move is tried on a copy first, so the jacks go all the way or not at all.
fn Vehicle.move_jacks(edit self, targets: [Extension; 4]) fails Refusal {
  var trial = copy self
  trial.move_toward(targets)
  if trial.chassis.jacks != targets { fail Refusal.twist(trial.chassis.jacks) }
  self = trial
}

// Moves the jacks until each is at its target or can't go on.
fn Vehicle.move_toward(edit self, targets: [Extension; 4]) {
  loop {
    invariant spares_frame(old @chassis, @chassis)

    @chassis = @next_step(targets) else return
  }
}

// The jack with the furthest to go moves first, unless it has to wait for the others.
fn Vehicle.next_step(self, targets: [Extension; 4]) -> Chassis? {
  claim if result is some(next) { spares_frame(@chassis, next) }

  jacks = @chassis.jacks
  for corner in Corner.all.sorted_by(each => -(targets[Int(each)] - jacks[Int(each)]).abs()) {
    target = targets[Int(corner)]
    var next = copy @chassis
    if jacks[Int(corner)] != target and next.nudge(corner, target) { return next }
  }

  none
}
