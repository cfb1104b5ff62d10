// Why a move ends, and why the lift isn't stranded. Only the prover uses this.
part of vehicle

// WAIT 1, until no move is running.
pub fn wait_for_the_move(edit vehicle: Vehicle) {
  // At any speed, a move that's left to run comes to an end.
  claim terminates
  claim not vehicle.move.is_running()

  // With the reserve, a LEVEL does so as done, on a level floor.
  spec had_reserve = leveling.has_reserve((old vehicle).chassis)
  claim if (old vehicle).move is :running(:level(began_level), _) and had_reserve {
    vehicle.has_leveled(began_level)
  }

  claim (old vehicle).move.is_running() or vehicle == old vehicle
  claim vehicle.is_driving == old vehicle.is_driving
  claim ground_only_settles(old vehicle, vehicle)

  while vehicle.move.is_running() {
    // The ground has only so far to sink, and in any other second the jacks get nearer.
    decreases (
      ground.max_total_sinkage - vehicle.chassis.site.sunk(),
      if vehicle.move.is_running() { vehicle.steps_left() + 1 } else { 0 },
    )
    invariant ground_only_settles(old vehicle, vehicle)
    invariant ends_level(old vehicle, vehicle)

    vehicle.wait(1)
  }
}

// One try at bringing the lift back: STOP, LIFT halt, LEVEL, a wait for that to end, LIFT stow and
// WAIT 20.
pub fn try_to_stow(edit vehicle: Vehicle) fails Refusal {
  proved require not vehicle.is_driving and leveling.has_reserve(vehicle.chassis)

  // None of those is refused, and they can all be tried again.
  claim succeeds and not vehicle.is_driving and leveling.has_reserve(vehicle.chassis)

  // The lift is back unless the ground has sunk further, which it can't do for ever.
  claim vehicle.lift.is_stowed() or ground_has_sunk(old vehicle, vehicle)

  vehicle.stop()
  vehicle.halt_lift()
  vehicle.level()
  wait_for_the_move(edit vehicle)
  vehicle.stow_lift()
  vehicle.wait(20)
}
