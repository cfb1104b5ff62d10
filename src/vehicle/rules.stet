// The rules about a change, which only claims use. commands.stet claims them too, since code
// outside this module could replace the whole vehicle without calling a method.
part of vehicle

pub spec fn keeps_interlocks(before: Vehicle, after: Vehicle) -> Bool {
  has_moved_a_jack = after.chassis.jacks != before.chassis.jacks
  was_level = before.chassis.is_level()

  // The lift moves only from a level floor.
  (after.lift.travel == before.lift.travel or was_level)
    // No jack leaves the frame twisted past its limit.
    and (not has_moved_a_jack or spares_frame(before.chassis, after.chassis))
    // While the lift is out, no jack tips a level floor.
    and (not has_moved_a_jack
      or after.lift.is_stowed()
      or not was_level
      or after.chassis.is_level())
}

// A jack is short if it lacks its reserve. The lift is never out with a short jack, unless it was
// already. In that case this rule says nothing about the other jacks.
pub spec fn no_first_short_jack_under_lift(before: Vehicle, after: Vehicle) -> Bool {
  after.lift.is_stowed()
    or leveling.has_reserve(after.chassis)
    or (not before.lift.is_stowed() and not leveling.has_reserve(before.chassis))
}

// While the lift is out, a jack that has its reserve keeps it, even if another is short.
pub spec fn no_new_short_jack_under_lift(before: Vehicle, after: Vehicle) -> Bool {
  before.lift.is_stowed() or leveling.no_new_short_jack(before.chassis, after.chassis)
}

// While the lift is out, the jacks leave the pitch and the roll each within 10 mm per metre, or
// else no further from zero than they found it. While some jack is short, drawing up is let off.
pub spec fn spares_rider(before: Vehicle, after: Vehicle) -> Bool {
  was = before.chassis.stance()
  now = after.chassis.stance()

  after.chassis.jacks == before.chassis.jacks
    or before.lift.is_stowed()
    or (only_draws_up(before.chassis.jacks, after.chassis.jacks)
      and not leveling.has_reserve(before.chassis))
    or ((now.pitch().abs() <= 10_000 or now.pitch().abs() <= was.pitch().abs())
      and (now.roll().abs() <= 10_000 or now.roll().abs() <= was.roll().abs()))
}

// The rules for a step of the move that's running in `before`. They also hold across several steps,
// so long as the ground and the books stay the same.
pub spec fn keeps_step_rules(before: Vehicle, after: Vehicle) -> Bool {
  spares_frame(before.chassis, after.chassis)
    // A level floor under the lift stays level, unless a LEVEL began on one that wasn't.
    and (not before.holds_lift_level()
      or after.chassis.is_level()
      or before.move is :running(:level(false), _))
    // JACK and RETRACT can be stopped anywhere.
    and (before.move is not :running(:by_hand, _) or spares_rider(before, after))
}

// All that rain may do. Nothing moves, no load shifts, and no ground gets harder or softer
// than 100.
pub spec fn only_softens(before: Vehicle, after: Vehicle) -> Bool {
  after.chassis.stance() == before.chassis.stance()
    and after.chassis.jacks == before.chassis.jacks
    and after.lift == before.lift
    and after.move == before.move
    and every corner: Corner {
      every support: Support {
        was = before.chassis.site.patch(corner, support)
        now = after.chassis.site.patch(corner, support)
        now.surface() == was.surface() and was.softness <= now.softness <= 100
      }
    }
}
