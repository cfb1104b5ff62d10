// As time passes, the ground settles, and the lift or a timed move carries on.
part of vehicle

pub type Seconds = Int where 0 <= it <= 86_400

pub fn Vehicle.wait(edit self, seconds: Seconds) {
  // A lift never starts by itself, or turns back.
  claim not @lift.is_running() or @lift.motor == old @lift.motor
  claim (old @lift).is_running() or @lift == old @lift

  // Nothing but sinking ground can hold up a lift that is on its way back.
  claim if (old @lift).motor is :stowing and seconds >= old @lift.travel {
    @lift.is_stowed() or @chassis.site.sunk() > (old @chassis).site.sunk()
  }

  // Waiting moves a jack only by the steps of a running move, and never starts or resumes one.
  claim never uses Chassis.nudge except [Vehicle.take_step]
  claim (old @move).is_running() or (@chassis.jacks == old @chassis.jacks and @move == old @move)
  claim (old @move).is_running() or keeps_interlocks(old self, self)

  // However long the wait, only sinking ground can do what a step may not.
  claim keeps_step_rules(old self, self) or @chassis.site.sunk() > (old @chassis).site.sunk()

  // A move gets nearer its end unless the ground sinks, which it can't do for ever.
  claim if @move.is_running() and @chassis.site.sunk() <= (old @chassis).site.sunk() {
    @steps_left() <= (old self).steps_left() - seconds
  }

  claim @chassis.site.sunk() >= (old @chassis).site.sunk()
  claim if leveling.has_reserve(old @chassis) { leveling.has_reserve(@chassis) }

  // In a longer wait, the floor may sink again after a LEVEL has ended.
  claim if seconds == 1 { ends_level(old self, self) }
  claim if (old self).is_leveling() and leveling.has_reserve(old @chassis) {
    @is_leveling() or @move == :ended(:done)
  }

  if @is_driving { return }  // Nothing stands on the next stop's ground yet.
  for second in 0..seconds {
    invariant @chassis.site.sunk() >= (old @chassis).site.sunk()
    invariant (old @lift).is_running() or @lift == old @lift  // No second starts the lift,
    invariant not @lift.is_running() or @lift.motor == old @lift.motor  // or turns it back.

    // While the ground stays put, the seconds' steps add up.
    invariant (old @move).is_running()
      or (@chassis.jacks == old @chassis.jacks and @move == old @move)
    invariant if (old @move).is_running() and @chassis.site.sunk() == (old @chassis).site.sunk() {
      only_the_move_differs(old self, self)
    }

    invariant keeps_step_rules(old self, self) or @chassis.site.sunk() > (old @chassis).site.sunk()

    // Each of those seconds brings the jacks at least a step nearer.
    invariant if @move.is_running() and @chassis.site.sunk() == (old @chassis).site.sunk() {
      @steps_left() <= (old self).steps_left() - second
    }

    // The reserve lasts, so a LEVEL always has somewhere to go.
    invariant leveling.no_new_short_jack(old @chassis, @chassis)
    invariant if second == 0 { self == old self }
    invariant if second == 1 { ends_level(old self, self) }  // This is for WAIT 1.

    // In a longer wait, such a LEVEL is either still running or done.
    invariant if (old self).is_leveling() and leveling.has_reserve(old @chassis) {
      @is_leveling() or @move == :ended(:done)
    }

    invariant if (old @lift).motor is :stowing
        and @chassis.site.sunk() == (old @chassis).site.sunk() {
      @lift.is_stowed() or (@lift.motor is :stowing and @lift.travel == old @lift.travel - second)
    }

    before = self
    @tick()
    if self == before { return }  // Everything has come to rest.
  }
}

// Lets one second pass.
fn Vehicle.tick(edit self) {
  require not @is_driving

  // The lift moves only in a second that both begins and ends with a level floor.
  claim @lift.travel == old @lift.travel or ((old @chassis).is_level() and @chassis.is_level())
  claim leveling.no_new_short_jack(old @chassis, @chassis)

  // A lift never starts by itself, or turns back.
  claim (old @lift).is_running() or @lift == old @lift
  claim not @lift.is_running() or @lift.motor == old @lift.motor

  // Only sinking ground holds up a lift that is on its way back.
  claim if (old @lift).motor is :stowing and @chassis.site.sunk() == (old @chassis).site.sunk() {
    @lift.is_stowed() or (@lift.motor is :stowing and @lift.travel == old @lift.travel - 1)
  }

  // The second's steps are judged by the ground as it is once it has settled.
  spec settled = (old @chassis).settled()
  claim @chassis == settled.with_jacks(@chassis.jacks)
  claim if (old @move).is_running() {
    keeps_step_rules(Vehicle { ..old self, chassis: settled }, self)
      and only_the_move_differs(Vehicle { ..old self, chassis: settled }, self)
  } else {
    @chassis == settled and @move == old @move
  }

  claim ends_level(old self, self)
  claim if @move.is_running() and @chassis.site.sunk() == (old @chassis).site.sunk() {
    @steps_left() < (old self).steps_left()
  }

  proof leveling.settling_keeps_the_reserve(@chassis)
  @chassis.settle()
  if not @chassis.is_level() { @lift.halt() }
  @lift.advance()
  @advance_move()
}
