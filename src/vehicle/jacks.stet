// JACK, RETRACT and LEVEL: when each is accepted, and where it sends the jacks.
part of vehicle

// With the lift stowed, a move that ends within the frame's limit is never refused.
spec fn Vehicle.is_free_to_reach(self, jacks: [Extension; 4]) -> Bool {
  @is_at_rest() and @lift.is_stowed() and @chassis.can_rest_at(jacks)
}

// Whether the jacks can get there a millimetre at a time, sparing the frame and any level floor
// under the lift.
spec fn Vehicle.can_step_to(self, jacks: [Extension; 4]) -> Bool {
  if not @is_at_rest() { return false }
  var trial = self
  trial.move_toward(jacks, :frame_and_level)
  trial.chassis.jacks == jacks
}

// Beyond that, a move is refused only for the rider's sake.
spec fn Vehicle.may_reach(self, jacks: [Extension; 4]) -> Bool {
  @can_step_to(jacks)
    and spares_rider(self, Vehicle { ..self, chassis: @chassis.with_jacks(jacks) })
}

// At speed 0 the jacks are there at once. Otherwise they haven't moved yet.
spec fn Vehicle.sent_to(self, jacks: [Extension; 4]) -> Vehicle {
  require @is_at_rest() and goes_one_way(@chassis.jacks, jacks)

  if @speed == 0 {
    return Vehicle { ..self, chassis: @chassis.with_jacks(jacks) }
  }

  Vehicle {
    ..self,
    move: if jacks == @chassis.jacks { :ended(:done) } else { :running(:by_hand, jacks) },
  }
}

pub fn Vehicle.move_jack(edit self, corner: Corner, target: Extension) fails Refusal {
  spec wanted = (old @chassis).with_jack(corner, target)
  claim if (old self).is_free_to_reach(wanted.jacks) { succeeds }
  claim succeeds == (old self).may_reach(wanted.jacks)
  claim if succeeds { self == (old self).sent_to(wanted.jacks) } else { self == old self }

  var targets = copy @chassis.jacks
  targets[Int(corner)] = target
  @move_jacks(targets)
}

pub fn Vehicle.retract(edit self) fails Refusal {
  claim if (old self).is_free_to_reach([0; 4]) { succeeds }
  claim succeeds == (old self).may_reach([0; 4])
  claim if succeeds { self == (old self).sent_to([0; 4]) } else { self == old self }

  @move_jacks([0; 4])
}

pub fn Vehicle.level(edit self) fails Refusal {
  // The reserve is all that it takes, wherever the jacks are and whether or not the lift is out.
  claim if (old self).is_at_rest() and leveling.has_reserve(old @chassis) { succeeds }
  claim succeeds == ((old self).is_at_rest() and leveling.plan(old @chassis) is not none)
  claim if succeeds and @speed == 0 { @chassis.is_level() }
  claim if fails { self == old self }
  claim if fails :repark { leveling.is_beyond_blocks(@chassis) }
  claim if fails :needs_blocks { leveling.can_be_blocked(@chassis) }

  // Above speed 0, it only sets out, unless the jacks already hold the floor flat.
  claim if succeeds and @speed > 0 {
    @chassis == old @chassis
      and (@move.kind() == :level(@chassis.is_level())
        or (@move == :ended(:done) and @chassis.stance().is_flat()))
  }

  // It settles for less than flat only if the lift was out and could already run.
  claim if succeeds and @speed == 0 { @chassis.stance().is_flat() or (old self).holds_lift_level() }

  @check_at_rest()
  targets = leveling.plan(@chassis) else fail @site_refusal()
  kind = Kind.level(began_level: @chassis.is_level())
  if @speed == 0 { @move_toward(targets, step_rules(kind, :at_once)) } else { @aim(kind, targets) }
}

// Whatever the speed, the whole move is first made at once on a copy, so the jacks set out only if
// they could go all the way.
fn Vehicle.move_jacks(edit self, targets: [Extension; 4]) fails Refusal {
  proved require goes_one_way(@chassis.jacks, targets)

  @check_at_rest()
  var trial = copy self
  trial.move_toward(targets, step_rules(:by_hand, :at_once))
  if trial.chassis.jacks != targets { fail trial.obstacle(targets) }
  if @breaks_tilt_rule(trial.chassis) { fail Refusal.lift_out }
  if @speed == 0 { self = trial } else { @aim(:by_hand, targets) }
}
