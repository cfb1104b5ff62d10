// How the jacks step, a millimetre at a time, whether a move is made at once or takes time.
part of vehicle

// ## Which rules a move keeps

type Pace = at_once | timed

// Every step spares the frame. The level rule and the tilt rule apply only while the lift is out.
table StepRules        | has_level_rule: Bool | has_tilt_rule: Bool {
  frame_only           | false                | false
  frame_and_level      | true                 | false
  frame_level_and_tilt | true                 | true
}

table step_rules(kind: Kind, pace: Pace) -> StepRules {
  // JACK and RETRACT keep the tilt rule wherever they may end. A timed one can be stopped at any
  // step. One that's made at once ends only at its targets, which move_jacks checks.
  :by_hand                   | :timed   => :frame_level_and_tilt
  :by_hand                   | :at_once => :frame_and_level

  // LEVEL may stop short so as to keep a floor that began level. One that didn't has nothing to
  // keep, and mustn't be held at the edge where it first becomes level.
  :level(began_level: true)  | _        => :frame_and_level
  :level(began_level: false) | _        => :frame_only
}

// The level rule: a level floor stays level.
fn Vehicle.breaks_level_rule(self, after: Chassis) -> Bool {
  not @lift.is_stowed() and @chassis.is_level() and not after.is_level()
}

// The tilt rule: neither the pitch nor the roll ends outside its limit and further from zero. While
// one lacks its reserve, the jacks may be drawn up for blocks, however that tips the floor.
fn Vehicle.breaks_tilt_rule(self, after: Chassis) -> Bool {
  extends_a_jack = Corner.all.any(corner => after.jacks[Int(corner)] > @chassis.jacks[Int(corner)])
  not @lift.is_stowed()
    and (extends_a_jack or leveling.has_reserve(@chassis))
    and after.stance().tilts_worse_than(@chassis.stance())
}

// ## Taking steps

// Moves the jacks at once, until each is at its target or can't go on.
fn Vehicle.move_toward(edit self, targets: [Extension; 4], rules: StepRules) {
  require not @lift.is_running() and not @is_driving and not @move.is_running()
  proved require rules.has_level_rule or not @chassis.is_level()

  claim terminates
  claim @chassis == (old @chassis).with_jacks(@chassis.jacks)
  claim if not rules.has_tilt_rule and (old @chassis).can_rest_at(targets) {
    @chassis.jacks == targets or (rules.has_level_rule and @holds_lift_level())
  }

  loop {
    decreases chassis.travel(@chassis.jacks, targets)

    // What each step keeps, the whole move keeps.
    invariant spares_frame(old @chassis, @chassis) and not (old self).breaks_level_rule(@chassis)

    @chassis = @next_step(targets, rules) else return
  }
}

// Takes the step that's due in a timed move, or ends the move if no jack may.
fn Vehicle.take_step(edit self) {
  proved require @move is :running(_, wanted) and @heading() == wanted

  claim ends_level(old self, self)
  claim if @move is :running(_, wanted) {
    @heading() == wanted and @steps_left() < (old self).steps_left()
  }

  // One jack moves a millimetre at most, by the rules, on the ground as it is now.
  claim keeps_step_rules(old self, self)
  claim chassis.travel(old @chassis.jacks, @chassis.jacks) <= 1
  claim only_the_move_differs(old self, self)

  // Nothing but those rules holds the jacks back.
  claim if old @move is :running(_, wanted) and @chassis == old @chassis {
    every corner: Corner {
      nudged = (old @chassis).nudged(corner, wanted[Int(corner)])
      nudged == old @chassis
        or not keeps_step_rules(old self, Vehicle { ..old self, chassis: nudged })
    }
  }

  :running(kind, targets) = @move else return
  if @next_step(targets, step_rules(kind, :timed)) is some(next) {
    proof leveling.plan_ignores_the_jacks(@chassis, next)
    @chassis = next
    @aim(kind, targets)
  } else if kind is :level(_) {
    @move = :ended(:done)  // Only a level floor under the lift can hold it short of flat.
  } else {
    @move = :ended(if @obstacle(targets) is :lift_out { :lift_out } else { :twist })
  }
}

// The jack with the furthest to go moves first, unless the rules make it wait for the others.
fn Vehicle.next_step(self, targets: [Extension; 4], rules: StepRules) -> Chassis? {
  claim if result is some(next) {
    spares_frame(@chassis, next)
      and @spares_lift(next, rules)
      and chassis.travel(@chassis.jacks, next.jacks) == 1
      and is_on_the_way(@chassis.jacks, next.jacks, targets)
      and next.site == @chassis.site
      and next.books == @chassis.books
      and chassis.travel(next.jacks, targets) < chassis.travel(@chassis.jacks, targets)
  }

  claim if result is none {
    every corner: Corner { not @may_step(corner, targets[Int(corner)], rules) }
  }

  // The jacks never jam on the way to a place where the frame is within its limit.
  claim if result is none and not rules.has_tilt_rule and @chassis.can_rest_at(targets) {
    @chassis.jacks == targets or (rules.has_level_rule and @holds_lift_level())
  }

  proof chassis.some_jack_can_move(@chassis, targets)
  jacks = @chassis.jacks
  order = Corner.all.sorted_by(each => -(targets[Int(each)] - jacks[Int(each)]).abs())
  for at, corner in order {
    invariant every tried in order[..at] { not @may_step(tried, targets[Int(tried)], rules) }

    target = targets[Int(corner)]
    var next = copy @chassis
    if jacks[Int(corner)] != target
        and next.nudge(corner, target)
        and not (rules.has_level_rule and @breaks_level_rule(next))
        and not (rules.has_tilt_rule and @breaks_tilt_rule(next)) {
      proof chassis.nudge_gets_nearer(@chassis, corner, targets)
      return next
    }
  }

  none
}

// Why the jacks have stopped short of their targets.
fn Vehicle.obstacle(self, targets: [Extension; 4]) -> Refusal {
  if @next_step(targets, :frame_only) is not none { return :lift_out }
  :twist(@chassis.jacks, @chassis.stance().low_diagonal())
}

// ## Terms for the claims

spec fn Vehicle.may_step(self, corner: Corner, target: Extension, rules: StepRules) -> Bool {
  @chassis.can_nudge(corner, target) and @spares_lift(@chassis.nudged(corner, target), rules)
}

spec fn Vehicle.spares_lift(self, next: Chassis, rules: StepRules) -> Bool {
  match rules {
    :frame_only => true
    :frame_and_level => not @breaks_level_rule(next)
    :frame_level_and_tilt => not @breaks_level_rule(next) and not @breaks_tilt_rule(next)
  }
}

// The lift is out on a level floor. Only then can the level rule hold a jack back.
spec fn Vehicle.holds_lift_level(self) -> Bool { not @lift.is_stowed() and @chassis.is_level() }

spec fn only_draws_up(from: [Extension; 4], to: [Extension; 4]) -> Bool {
  every i in 0..4 { to[i] <= from[i] }
}

spec fn goes_one_way(from: [Extension; 4], to: [Extension; 4]) -> Bool {
  only_draws_up(from, to) or only_draws_up(to, from)
}

spec fn is_on_the_way(from: [Extension; 4], now: [Extension; 4], to: [Extension; 4]) -> Bool {
  every i in 0..4 { from[i] <= now[i] <= to[i] or to[i] <= now[i] <= from[i] }
}
