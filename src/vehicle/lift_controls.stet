// When the lift may be lowered, stowed and halted.
part of vehicle

// Why the lift can't be lowered now, or none if it can.
pub fn Vehicle.lift_refusal(self) -> Refusal? {
  if @move.is_running() { return :jacks_moving }
  if @is_driving { return :driving }
  if not leveling.has_reserve(@chassis) { return @site_refusal() }
  if not @chassis.is_level() { return :not_level }
  none
}

pub fn Vehicle.lower_lift(edit self) fails Refusal {
  claim succeeds
    == (not old @is_driving
      and not (old @move).is_running()
      and (old @chassis).is_level()
      and leveling.has_reserve(old @chassis))
  claim if fails { self == old self }
  claim if fails :repark { leveling.is_beyond_blocks(@chassis) }
  claim if fails :needs_blocks { leveling.can_be_blocked(@chassis) }

  if @lift_refusal() is some(refusal) { fail refusal }
  @lift.lower()
}

pub fn Vehicle.stow_lift(edit self) fails Refusal {
  // A level floor and still jacks are all that it takes to bring the lift back.
  claim succeeds
    == (((old @chassis).is_level() and not (old @move).is_running()) or (old @lift).is_stowed())
  claim if fails { self == old self }

  if @lift.is_stowed() { return }
  @check_no_move()
  if not @chassis.is_level() { fail Refusal.not_level }
  @lift.stow()
}

pub fn Vehicle.halt_lift(edit self) {
  // It stops where it is, whichever way it was going.
  claim not @lift.is_running() and @lift.travel == old @lift.travel

  @lift.halt()
}
