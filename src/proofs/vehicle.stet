// Why the lift isn't stranded. Only the prover uses this.
part of vehicle

// One try at bringing the lift back: LIFT halt, LEVEL, LIFT stow and WAIT 20.
pub fn try_to_stow(edit vehicle: Vehicle) fails Refusal {
  proved require not vehicle.is_driving and leveling.has_reserve(vehicle.chassis)
  proved require vehicle.speed == 0

  // None of those is refused, and they can all be tried again.
  claim succeeds and not vehicle.is_driving and leveling.has_reserve(vehicle.chassis)

  // The lift is back unless the ground has sunk further, which it can't do for ever.
  claim vehicle.lift.is_stowed() or vehicle.chassis.site.sunk() > (old vehicle).chassis.site.sunk()

  vehicle.halt_lift()
  vehicle.level()
  vehicle.stow_lift()
  vehicle.wait(20)
}
