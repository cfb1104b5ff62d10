// Moves that take time. A command only aims the jacks, and they step as the seconds pass.
part of vehicle

pub fn Vehicle.set_speed(edit self, speed: Speed) fails Refusal {
  @check_no_move()
  @move = :idle
  @speed = speed
}

pub fn Vehicle.stop(edit self) {
  if @move.is_running() { @move = :ended(:stopped) }
}

fn Vehicle.check_no_move(self) fails Refusal {
  if @move.is_running() { fail Refusal.jacks_moving }
}

// A move is done as soon as every jack is at its target.
fn Vehicle.aim(edit self, kind: Kind, targets: [Extension; 4]) {
  proved require @speed > 0 and not @lift.is_running() and not @is_driving

  @move = if @chassis.jacks == targets { :ended(:done) } else { :running(kind, targets) }
}

// The jacks' part of one second, once the ground has settled.
fn Vehicle.advance_move(edit self) {
  @follow_ground()
  for _ in 0..@speed {
    if not @move.is_running() { return }
    @take_step()
  }
}

// A LEVEL works out its targets afresh, or ends if there are none.
fn Vehicle.follow_ground(edit self) {
  :running(:level(began_level), _) = @move else return
  if leveling.plan(@chassis) is some(targets) {
    @aim(:level(began_level), targets)
  } else {
    @move = :ended(if @site_refusal() is :repark { :repark } else { :needs_blocks })
  }
}

// Takes the step that's due, or ends the move if no jack may.
fn Vehicle.take_step(edit self) {
  :running(kind, targets) = @move else return
  step = match kind {
    :by_hand => @next_step(targets, may_end_here: true)
    :level(true) => @next_step(targets)
    :level(false) => @without_lift().next_step(targets)
  }

  if step is some(next) {
    @chassis = next
    @aim(kind, targets)
  } else if kind is :level(_) {
    @move = :ended(:done)  // Only a level floor under the lift can hold it short of flat.
  } else {
    @move = :ended(if @obstacle(targets) is :lift_out { :lift_out } else { :twist })
  }
}
