// Leaving one stop, and arriving at the next.
part of vehicle

// Leaves the stop's ground and blocks behind. Ground that's described from now on is the next
// stop's.
pub fn Vehicle.drive(edit self) fails Refusal {
  claim succeeds
    == (old @chassis.jacks == [0; 4] and (old @lift).is_stowed() and not (old @move).is_running())
  claim if succeeds { @is_driving } else { self == old self }

  @check_no_move()
  if @is_driving { return }
  if not @lift.is_stowed() { fail Refusal.lift_out }
  if @chassis.jacks != [0; 4] { fail Refusal.jacks_down }
  @chassis.leave_site()
  @is_driving = true
}

pub fn Vehicle.park(edit self) { @is_driving = false }
