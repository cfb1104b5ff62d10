// How the stance answers to a change in what the vehicle stands on.
part of statics

// A gram of warp takes at least `frame_give` off the misfit. It takes the most when all four
// corners stand on their wheels alone, since a wheel gives more than a jack does.
const most_misfit_per_gram = frame_give + 4 * wheel_give

// The warp is a whole number of grams, so it can leave up to a gram's misfit.
const rounding_misfit = most_misfit_per_gram

// This many grams of warp take that up, even if nothing gives but the frame.
const rounding_warp = rounding_misfit.ceil_div(frame_give)

// An extension is rounded up to a millimetre, so a jack can hold its corner that much too high. A
// tenth of a micrometre more covers rounding the wheel's load to a gram.
pub const most_overshoot = mm + 100

// A corner sags under more load, and by no more than its wheel alone would.
proof fn sags(footing: Footing, from: Load, to: Load) {
  spec drop = footing.height_under(from) - footing.height_under(to)
  claim min((to - from) * wheel_give, 0) <= drop <= max((to - from) * wheel_give, 0)
}

// More warp leaves less misfit.
proof fn misfit_falls(footings: [Footing; 4], weights: [CornerWeight; 4], less: Int, more: Int) {
  require less <= more and is_possible(less, weights) and is_possible(more, weights)

  claim (more - less) * frame_give
    <= misfit_at(less, footings, weights) - misfit_at(more, footings, weights)
    <= (more - less) * most_misfit_per_gram

  sags(footings[0], weights[0] + less, weights[0] + more)  // One diagonal gains load,
  sags(footings[3], weights[3] + less, weights[3] + more)  // and sinks.
  sags(footings[1], weights[1] - more, weights[1] - less)  // The other diagonal sheds that load,
  sags(footings[2], weights[2] - more, weights[2] - less)  // and rises.
}

// The misfit at any guess says which way the true warp lies, and how far off it can be.
proof fn warp_is_near(footings: [Footing; 4], weights: [CornerWeight; 4], guess: Int) {
  require is_possible(guess, weights)

  spec warp = find_warp(footings, weights)
  claim warp <= guess or (warp - 1 - guess) * frame_give < misfit_at(guess, footings, weights)
  claim warp >= guess or misfit_at(guess, footings, weights) <= (warp - guess) * frame_give

  if warp > guess { misfit_falls(footings, weights, guess, warp - 1) }
  if warp < guess { misfit_falls(footings, weights, warp, guess) }
}

// No corner hangs while the warp is less than the lightest can weigh, as it is within the twist
// limit. So only rounding is left of the misfit.
proof fn rests_on_every_corner(footings: [Footing; 4], weights: [CornerWeight; 4]) {
  spec warp = find_warp(footings, weights)
  spec stance = solve(footings, weights)

  require warp.abs() < books.empty_front_corner

  claim -rounding_misfit <= misfit_at(warp, footings, weights) <= 0
  claim every corner: Corner {
    load = weights[Int(corner)] + diagonal_sign(corner) * warp
    0 <= stance.height(corner) - footings[Int(corner)].height_under(load) <= rounding_misfit
  }

  misfit_falls(footings, weights, warp - 1, warp)
}

// The ground under each support is as it was, or is lowered where that support bears nothing.
pub spec fn only_idle_supports_drop(before: Footing, after: Footing, was: CornerStance) -> Bool {
  (after.wheel == before.wheel or (after.wheel < before.wheel and was.wheel_load == 0))
    and (after.jack == before.jack or (after.jack < before.jack and was.jack_load == 0))
}

// Without its idle supports, a corner holds the same load at the same height.
proof fn holds_as_before(before: Footing, after: Footing, was: CornerStance, load: Load) {
  require load > 0
    and was.wheel_load == before.wheel_share(load)
    and was.jack_load == load - was.wheel_load
  require only_idle_supports_drop(before, after, was)

  // A wheel whose share was rounded down to nothing may still have held the corner a nanometre up.
  claim 0 <= before.height_under(load) - after.height_under(load) <= 1
}

pub proof fn idle_supports_move_nothing(
  before: [Footing; 4],
  after: [Footing; 4],
  weights: [CornerWeight; 4],
) {
  spec stance = solve(before, weights)

  require stance.twist.abs() <= twist_limit
  require every i in 0..4 {
    only_idle_supports_drop(before[i], after[i], stance.corners[i])
  }

  claim solve(after, weights).is_still_at(stance)

  warp = find_warp(before, weights)
  moved = find_warp(after, weights)
  rests_on_every_corner(before, weights)
  holds_as_before(before[0], after[0], stance.corners[0], weights[0] + warp)
  holds_as_before(before[1], after[1], stance.corners[1], weights[1] - warp)
  holds_as_before(before[2], after[2], stance.corners[2], weights[2] - warp)
  holds_as_before(before[3], after[3], stance.corners[3], weights[3] + warp)
  warp_is_near(after, weights, warp)
  prove (moved - warp).abs() <= rounding_warp
  rests_on_every_corner(after, weights)
  sags(after[0], weights[0] + warp, weights[0] + moved)
  sags(after[1], weights[1] - warp, weights[1] - moved)
  sags(after[2], weights[2] - warp, weights[2] - moved)
  sags(after[3], weights[3] + warp, weights[3] + moved)
}

// The ground under each support is as it was, or is raised no further than a corner at `height`.
pub spec fn only_fills_gaps(before: Footing, after: Footing, height: Int) -> Bool {
  before.wheel <= after.wheel <= max(before.wheel, height)
    and before.jack <= after.jack <= max(before.jack, height)
}

// Filling the gaps under a corner can't lift it above where it was.
proof fn holds_no_higher(before: Footing, after: Footing, height: Int, load: Load) {
  require before.height_under(load) <= height and only_fills_gaps(before, after, height)

  claim before.height_under(load) <= after.height_under(load) <= height
}

// Filling a gap can only use up the misfit, even under a corner that hangs in the air. So the warp
// stays as it is, but for rounding.
pub proof fn filling_gaps_moves_nothing(
  before: [Footing; 4],
  after: [Footing; 4],
  weights: [CornerWeight; 4],
) {
  spec stance = solve(before, weights)

  require every i in 0..4 {
    only_fills_gaps(before[i], after[i], stance.corners[i].height)
  }

  claim solve(after, weights).is_still_at(stance)

  warp = find_warp(before, weights)
  moved = find_warp(after, weights)
  holds_no_higher(before[0], after[0], stance.corners[0].height, weights[0] + warp)
  holds_no_higher(before[1], after[1], stance.corners[1].height, weights[1] - warp)
  holds_no_higher(before[2], after[2], stance.corners[2].height, weights[2] - warp)
  holds_no_higher(before[3], after[3], stance.corners[3].height, weights[3] + warp)
  misfit = misfit_at(warp, before, weights)
  prove min(misfit, 0) <= misfit_at(warp, after, weights) <= max(misfit, 0)
  warp_is_near(after, weights, warp)
  if moved != warp {
    misfit_falls(before, weights, warp - 1, warp)
    misfit_falls(after, weights, moved, warp)
    prove warp - rounding_warp <= moved < warp
    sags(after[0], weights[0] + warp, weights[0] + moved)
    sags(after[1], weights[1] - warp, weights[1] - moved)
    sags(after[2], weights[2] - warp, weights[2] - moved)
    sags(after[3], weights[3] + warp, weights[3] + moved)
  }
}

// A jack lifts its corner by no more than it's extended.
proof fn lifts(before: Footing, after: Footing, load: Load) {
  require before.wheel == after.wheel

  spec rise = after.height_under(load) - before.height_under(load)
  claim min(after.jack - before.jack, 0) <= rise <= max(after.jack - before.jack, 0)
}

// How far the jacks go in the direction that adds to the twist.
pub spec fn winding(before: [Footing; 4], after: [Footing; 4]) -> Int {
  max(after[0].jack - before[0].jack, 0)
    + max(after[3].jack - before[3].jack, 0)
    + max(before[1].jack - after[1].jack, 0)
    + max(before[2].jack - after[2].jack, 0)
}

// The twist grows by no more than that, rounded up to a gram of warp.
pub proof fn twist_follows_jacks(
  before: [Footing; 4],
  after: [Footing; 4],
  weights: [CornerWeight; 4],
) {
  require every i in 0..4 { before[i].wheel == after[i].wheel }

  claim solve(after, weights).twist - solve(before, weights).twist
    <= winding(before, after).ceil_div(frame_give) * frame_give

  warp = find_warp(before, weights)

  // At the old warp, the misfit grows by no more than the winding.
  lifts(before[0], after[0], weights[0] + warp)  // It grows as this diagonal's jacks extend,
  lifts(before[3], after[3], weights[3] + warp)  // and raise their corners,
  lifts(before[1], after[1], weights[1] - warp)  // and as the other's draw up,
  lifts(before[2], after[2], weights[2] - warp)  // and lower theirs.
  warp_is_near(after, weights, warp)
}

// If every corner would hold its own weight within a millimetre or so of one height, the floor is
// flat.
pub proof fn even_corners_are_flat(
  footings: [Footing; 4],
  weights: [CornerWeight; 4],
  height: Int,
) {
  require every i in 0..4 {
    0 <= footings[i].height_under(weights[i]) - height <= most_overshoot
  }

  claim solve(footings, weights).is_flat()

  warp = find_warp(footings, weights)
  warp_is_near(footings, weights, 0)

  // At worst both corners of one diagonal overshoot, and the frame alone takes that up.
  prove warp.abs() <= (2 * most_overshoot).ceil_div(frame_give)
  rests_on_every_corner(footings, weights)
  sags(footings[0], weights[0], weights[0] + warp)
  sags(footings[1], weights[1], weights[1] - warp)
  sags(footings[2], weights[2], weights[2] - warp)
  sags(footings[3], weights[3], weights[3] + warp)
}
