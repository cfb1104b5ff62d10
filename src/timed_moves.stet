// Moves that take time. A command only aims the jacks, and they step as the seconds pass.
part of vehicle

pub fn Vehicle.set_speed(edit self, speed: Speed) fails Refusal {
  @check_no_move()
  @move = :idle
  @speed = speed
}

fn Vehicle.check_no_move(self) fails Refusal {
  if @move.is_running() { fail Refusal.jacks_moving }
}

// A move is done as soon as every jack is at its target.
fn Vehicle.aim(edit self, targets: [Extension; 4]) {
  proved require @speed > 0 and not @lift.is_running() and not @is_driving

  @move = if @chassis.jacks == targets { :ended(:done) } else { :running(targets) }
}

// The jacks' part of one second, once the ground has settled.
fn Vehicle.advance_move(edit self) {
  for _ in 0..@speed {
    if not @move.is_running() { return }
    @take_step()
  }
}

// Takes the step that's due, or ends the move if no jack may.
fn Vehicle.take_step(edit self) {
  :running(targets) = @move else return
  if @next_step(targets) is some(next) {
    @chassis = next
    @aim(targets)
  } else {
    @move = :ended(if @obstacle(targets) is :lift_out { :lift_out } else { :twist })
  }
}
