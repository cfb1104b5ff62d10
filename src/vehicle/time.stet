// As time passes, the ground settles, and the lift or a timed move carries on.
part of vehicle

pub type Seconds = Int where 0 <= it <= 86_400

pub fn Vehicle.wait(edit self, seconds: Seconds) {
  claim ground_only_settles(old self, self)
  claim lift_carries_on(old self, self, seconds)
  claim move_carries_on(old self, self, seconds)
  claim leveling_carries_on(old self, self, seconds)
  claim (old @move).is_running() or keeps_interlocks(old self, self)
  claim never uses Chassis.nudge except [Vehicle.take_step]

  if @is_driving { return }  // Nothing stands on the next stop's ground yet.
  for second in 0..seconds {
    // What holds of the whole wait holds of the seconds so far.
    invariant ground_only_settles(old self, self)
      and lift_carries_on(old self, self, second)
      and move_carries_on(old self, self, second)
      and leveling_carries_on(old self, self, second)
    invariant if second == 0 { self == old self }

    before = self
    @tick()
    if self == before { return }  // Everything has come to rest.
  }
}

// Lets one second pass.
fn Vehicle.tick(edit self) {
  require not @is_driving

  claim ground_only_settles(old self, self)
  claim lift_carries_on(old self, self, 1)
  claim move_carries_on(old self, self, 1)
  claim leveling_carries_on(old self, self, 1)

  // The lift moves only in a second that both begins and ends with a level floor.
  claim @lift.travel == old @lift.travel or ((old @chassis).is_level() and @chassis.is_level())

  // The second's steps are judged by the ground as it is once it has settled.
  spec settled = (old @chassis).settled()
  claim @chassis == settled.with_jacks(@chassis.jacks)
  claim if (old @move).is_running() {
    keeps_step_rules(Vehicle { ..old self, chassis: settled }, self)
      and only_the_move_differs(Vehicle { ..old self, chassis: settled }, self)
  } else {
    @chassis == settled
  }

  proof leveling.settling_keeps_the_reserve(@chassis)
  @chassis.settle()
  if not @chassis.is_level() { @lift.halt() }
  @lift.advance()
  @advance_move()
}

// ## What a wait may do

// The ground can't do this for ever, so what only it can hold up gets done in the end.
pub spec fn ground_has_sunk(before: Vehicle, after: Vehicle) -> Bool {
  after.chassis.site.sunk() > before.chassis.site.sunk()
}

// The ground never rises, and its sinking takes no jack's reserve.
spec fn ground_only_settles(before: Vehicle, after: Vehicle) -> Bool {
  after.chassis.site.sunk() >= before.chassis.site.sunk()
    and leveling.no_new_short_jack(before.chassis, after.chassis)
}

spec fn lift_carries_on(before: Vehicle, after: Vehicle, seconds: Int) -> Bool {
  // A lift never starts by itself, or turns back.
  (before.lift.is_running() or after.lift == before.lift)
    and (not after.lift.is_running() or after.lift.motor == before.lift.motor)
    // Only sinking ground can hold up one that is on its way back.
    and (before.lift.motor is not :stowing
      or ground_has_sunk(before, after)
      or after.lift.is_stowed()
      or (after.lift.motor is :stowing and after.lift.travel == before.lift.travel - seconds))
}

spec fn move_carries_on(before: Vehicle, after: Vehicle, seconds: Int) -> Bool {
  // Waiting never starts or resumes a move. Without one, no jack moves, and only sinking changes
  // the chassis.
  if not before.move.is_running() {
    return after.chassis.jacks == before.chassis.jacks
      and after.move == before.move
      and (ground_has_sunk(before, after) or after.chassis == before.chassis)
  }

  // While the ground stays put, the steps together keep the rules that each one does, and every
  // second brings the jacks at least a step nearer.
  ground_has_sunk(before, after)
    or (keeps_step_rules(before, after)
      and only_the_move_differs(before, after)
      and (not after.move.is_running() or after.steps_left() <= before.steps_left() - seconds))
}

spec fn leveling_carries_on(before: Vehicle, after: Vehicle, seconds: Int) -> Bool {
  // With the reserve, a LEVEL is either still running or done.
  (not before.is_leveling()
      or not leveling.has_reserve(before.chassis)
      or after.is_leveling()
      or after.move == :ended(:done))
    // The floor is level in the second that it's done. In a longer wait, it may sink again.
    and (seconds != 1 or ends_level(before, after))
}
