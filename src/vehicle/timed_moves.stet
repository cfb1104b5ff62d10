// Moves that take time. A command only aims the jacks, and they step as the seconds pass.
part of vehicle

// Where the jacks would be heading if the ground stayed as it is.
spec fn Vehicle.heading(self) -> [Extension; 4]? {
  match @move {
    :running(:by_hand, targets) => targets
    :running(:level(_), _) => leveling.plan(@chassis)
    :idle | :ended(_) => none
  }
}

spec fn Vehicle.steps_left(self) -> Int {
  claim result >= 0

  chassis.travel(@chassis.jacks, @heading() else @chassis.jacks)
}

spec fn Vehicle.is_leveling(self) -> Bool { @move is :running(:level(_), _) }

// It settles for less than flat only under the lift, and if it began on a level floor.
spec fn Vehicle.has_leveled(self, began_level: Bool) -> Bool {
  @move == :ended(:done)
    and @chassis.is_level()
    and (@chassis.stance().is_flat() or (began_level and not @lift.is_stowed()))
}

// A LEVEL that ends as done has leveled the floor, and with the reserve it ends no other way.
spec fn ends_level(before: Vehicle, after: Vehicle) -> Bool {
  :running(:level(began_level), _) = before.move else return true
  after.move.kind() == before.move.kind()
    or after.has_leveled(began_level)
    or (after.move is :ended(:needs_blocks | :repark) and not leveling.has_reserve(before.chassis))
}

pub fn Vehicle.set_speed(edit self, speed: Speed) fails Refusal {
  claim fails == (old @move).is_running()
  claim self == if succeeds { Vehicle { ..old self, speed, move: :idle } } else { old self }

  @check_no_move()
  @move = :idle
  @speed = speed
}

pub fn Vehicle.stop(edit self) {
  claim self
    == if (old @move).is_running() {
      Vehicle { ..old self, move: :ended(:stopped) }
    } else {
      old self
    }

  if @move.is_running() { @move = :ended(:stopped) }
}

// A move is done as soon as every jack is at its target.
fn Vehicle.aim(edit self, kind: Kind, targets: [Extension; 4]) {
  proved require @speed > 0 and not @lift.is_running() and not @is_driving
  proved require kind is not :by_hand or goes_one_way(@chassis.jacks, targets)

  @move = if @chassis.jacks == targets { :ended(:done) } else { :running(kind, targets) }
}

// The jacks' part of one second, once the ground has settled.
fn Vehicle.advance_move(edit self) {
  claim only_the_move_differs(old self, self)
  claim (old @move).is_running() or self == old self
  claim keeps_step_rules(old self, self)
  claim ends_level(old self, self)
  claim if @move.is_running() { @steps_left() < (old self).steps_left() }

  @follow_ground()
  for steps in 0..@speed {
    invariant if @move is :running(_, targets) {
      @heading() == targets and @steps_left() <= (old self).steps_left() - steps
    }

    invariant only_the_move_differs(old self, self) and keeps_step_rules(old self, self)
    invariant (old @move).is_running() or self == old self  // With no move, there's no step.
    invariant ends_level(old self, self)  // A LEVEL can end at any of the second's steps.

    if not @move.is_running() { return }
    @take_step()
  }
}

// Nothing has changed but the jacks and the move's progress.
spec fn only_the_move_differs(before: Vehicle, after: Vehicle) -> Bool {
  after.chassis == before.chassis.with_jacks(after.chassis.jacks)
    and after.lift == before.lift
    and after.is_driving == before.is_driving
    and after.speed == before.speed
    and (not after.move.is_running() or after.move.kind() == before.move.kind())
    and stays_on_course(before, after)
}

// A JACK or RETRACT keeps its targets, and no jack turns back or goes past its own.
spec fn stays_on_course(before: Vehicle, after: Vehicle) -> Bool {
  :running(:by_hand, targets) = before.move else return true
  (not after.move.is_running() or after.move == before.move)
    and is_on_the_way(before.chassis.jacks, after.chassis.jacks, targets)
}

// A LEVEL works out its targets afresh, or ends if there are none.
fn Vehicle.follow_ground(edit self) {
  :running(:level(began_level), _) = @move else return
  if leveling.plan(@chassis) is some(targets) {
    @aim(:level(began_level), targets)
  } else {
    @move = :ended(if @site_refusal() is :repark { :repark } else { :needs_blocks })
  }
}
