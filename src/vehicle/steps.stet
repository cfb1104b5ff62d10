// How the jacks step, a millimetre at a time, whether a move is made at once or takes time.
part of vehicle

// Moves the jacks until each is at its target or can't go on.
fn Vehicle.move_toward(edit self, targets: [Extension; 4]) {
  require not @lift.is_running() and not @is_driving and not @move.is_running()

  claim terminates
  claim @chassis == (old @chassis).with_jacks(@chassis.jacks)
  claim if (old @chassis).can_rest_at(targets) { @chassis.jacks == targets or @holds_lift_level() }

  loop {
    decreases chassis.travel(@chassis.jacks, targets)

    // What each step keeps, the whole move keeps.
    invariant spares_frame(old @chassis, @chassis) and not @tips_lift(old @chassis, @chassis)

    @chassis = @next_step(targets) else return
  }
}

// The jack with the furthest to go moves first, unless it has to wait for the others. If the move
// `may_end_here`, the step is also held to the rule on where a move ends.
fn Vehicle.next_step(self, targets: [Extension; 4], may_end_here: Bool = false) -> Chassis? {
  claim if result is some(next) {
    spares_frame(@chassis, next)
      and not @tips_lift(@chassis, next)
      and not (may_end_here and @tips_rider_further(next))
      and chassis.travel(@chassis.jacks, next.jacks) == 1
      and is_on_the_way(@chassis.jacks, next.jacks, targets)
      and next.site == @chassis.site
      and next.books == @chassis.books
      and chassis.travel(next.jacks, targets) < chassis.travel(@chassis.jacks, targets)
  }

  claim if result is none {
    every corner: Corner { not @may_step(corner, targets[Int(corner)], may_end_here) }
  }

  // The jacks never jam on the way to a place where the frame is within its limit.
  claim if result is none and not may_end_here and @chassis.can_rest_at(targets) {
    @chassis.jacks == targets or @holds_lift_level()
  }

  proof chassis.some_jack_can_move(@chassis, targets)
  jacks = @chassis.jacks
  order = Corner.all.sorted_by(each => -(targets[Int(each)] - jacks[Int(each)]).abs())
  for at, corner in order {
    invariant every tried in order[..at] { not @may_step(tried, targets[Int(tried)], may_end_here) }

    target = targets[Int(corner)]
    var next = copy @chassis
    if jacks[Int(corner)] != target
        and next.nudge(corner, target)
        and not @tips_lift(@chassis, next)
        and not (may_end_here and @tips_rider_further(next)) {
      proof chassis.nudge_gets_nearer(@chassis, corner, targets)
      return next
    }
  }

  none
}

spec fn Vehicle.may_step(self, corner: Corner, target: Extension, may_end_here: Bool) -> Bool {
  next = @chassis.nudged(corner, target)
  @chassis.can_nudge(corner, target)
    and not @tips_lift(@chassis, next)
    and not (may_end_here and @tips_rider_further(next))
}

fn Vehicle.tips_lift(self, before: Chassis, after: Chassis) -> Bool {
  not @lift.is_stowed() and before.is_level() and not after.is_level()
}

// While one lacks its reserve, the jacks may be drawn up for blocks, however that tips the floor.
fn Vehicle.tips_rider_further(self, after: Chassis) -> Bool {
  extends_a_jack = Corner.all.any(corner => after.jacks[Int(corner)] > @chassis.jacks[Int(corner)])
  not @lift.is_stowed()
    and (extends_a_jack or leveling.has_reserve(@chassis))
    and after.stance().tilts_worse_than(@chassis.stance())
}

fn Vehicle.without_lift(self) -> Vehicle { Vehicle { ..self, lift: Lift.new() } }

// Why the jacks have stopped short of their targets.
fn Vehicle.obstacle(self, targets: [Extension; 4]) -> Refusal {
  // With the lift stowed, only the frame could hold them back.
  if @without_lift().next_step(targets) is not none { return :lift_out }
  :twist(@chassis.jacks, @chassis.stance().low_diagonal())
}

// Takes the step that's due, or ends the move if no jack may.
fn Vehicle.take_step(edit self) {
  proved require @move is :running(_, wanted) and @heading() == wanted

  claim ends_level(old self, self)
  claim if @move is :running(_, wanted) {
    @heading() == wanted and @steps_left() < (old self).steps_left()
  }

  // One jack moves a millimetre at most, by the rules, on the ground as it is now.
  claim keeps_step_rules(old self, self)
  claim chassis.travel(old @chassis.jacks, @chassis.jacks) <= 1
  claim only_the_move_differs(old self, self)

  // Nothing but those rules holds the jacks back.
  claim if old @move is :running(_, wanted) and @chassis == old @chassis {
    every corner: Corner {
      nudged = (old @chassis).nudged(corner, wanted[Int(corner)])
      nudged == old @chassis
        or not keeps_step_rules(old self, Vehicle { ..old self, chassis: nudged })
    }
  }

  :running(kind, targets) = @move else return
  step = match kind {
    :by_hand => @next_step(targets, may_end_here: true)
    :level(true) => @next_step(targets)
    :level(false) => @without_lift().next_step(targets)
  }

  if step is some(next) {
    proof leveling.plan_ignores_the_jacks(@chassis, next)
    @chassis = next
    @aim(kind, targets)
  } else if kind is :level(_) {
    @move = :ended(:done)  // Only a level floor under the lift can hold it short of flat.
  } else {
    @move = :ended(if @obstacle(targets) is :lift_out { :lift_out } else { :twist })
  }
}

// Only then may the jacks stop short for the lift's sake.
spec fn Vehicle.holds_lift_level(self) -> Bool { not @lift.is_stowed() and @chassis.is_level() }

spec fn only_draws_up(from: [Extension; 4], to: [Extension; 4]) -> Bool {
  every i in 0..4 { to[i] <= from[i] }
}

spec fn goes_one_way(from: [Extension; 4], to: [Extension; 4]) -> Bool {
  only_draws_up(from, to) or only_draws_up(to, from)
}

spec fn is_on_the_way(from: [Extension; 4], now: [Extension; 4], to: [Extension; 4]) -> Bool {
  every i in 0..4 { from[i] <= now[i] <= to[i] or to[i] <= now[i] <= from[i] }
}
