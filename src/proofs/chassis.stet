// What moving a block or a jack does to the stance.
part of chassis

// Blocks that fit can go in without moving the floor, however twisted the frame is.
pub proof fn blocks_that_fit_move_nothing(
  before: Chassis,
  corner: Corner,
  support: Support,
  blocks: Blocks,
) {
  spec added = blocks - before.site.patch(corner, support).blocks

  require 0 <= added * ground.block_height <= before.gap(corner, support)

  spec after = before.with_blocks(corner, support, blocks)
  claim after.stance().is_still_at(before.stance())

  statics.filling_gaps_moves_nothing(
    before.footings(),
    after.footings(),
    before.books.corner_weights(),
  )
}

// Blocks that bear nothing can come out without moving the floor, if the frame is within its limit.
pub proof fn loose_blocks_move_nothing(
  before: Chassis,
  corner: Corner,
  support: Support,
  blocks: Blocks,
) {
  require blocks < before.site.patch(corner, support).blocks

  spec stance = before.stance()
  spec after = before.with_blocks(corner, support, blocks)
  spec are_loose = stance.load(corner, support) == 0 and stance.twist.abs() <= statics.twist_limit
  claim if are_loose { after.stance().is_still_at(stance) }

  if are_loose {
    prove every i in 0..4 {
      statics.only_idle_supports_drop(before.footings()[i], after.footings()[i], stance.corners[i])
    }

    statics.idle_supports_move_nothing(
      before.footings(),
      after.footings(),
      before.books.corner_weights(),
    )
  }
}

// How many millimetres the jacks go in the direction that adds to the twist.
spec fn winding(from: [Extension; 4], to: [Extension; 4]) -> Int {
  max(to[0] - from[0], 0)
    + max(to[3] - from[3], 0)
    + max(from[1] - to[1], 0)
    + max(from[2] - to[2], 0)
}

// The twist changes, either way, by no more than the jacks wind it.
proof fn twist_follows_jacks(before: Chassis, after: Chassis) {
  require before.site == after.site and before.books == after.books

  claim -winding(after.jacks, before.jacks) * mm
    <= after.stance().twist - before.stance().twist
    <= winding(before.jacks, after.jacks) * mm

  weights = before.books.corner_weights()
  prove statics.winding(before.footings(), after.footings())
    == winding(before.jacks, after.jacks) * mm
  prove statics.winding(after.footings(), before.footings())
    == winding(after.jacks, before.jacks) * mm
  statics.twist_follows_jacks(before.footings(), after.footings(), weights)
  statics.twist_follows_jacks(after.footings(), before.footings(), weights)
}

// The jacks can't jam on their way to a place where the frame is within its limit. If one of them
// would ease the twist, it can move. If none would, the twist never passes what it will be there.
pub proof fn some_jack_can_move(now: Chassis, targets: [Extension; 4]) {
  claim if now.jacks != targets and now.can_rest_at(targets) {
    any corner: Corner { now.can_nudge(corner, targets[Int(corner)]) }
  }

  step_is_between(now, targets, :front_left)
  step_is_between(now, targets, :front_right)
  step_is_between(now, targets, :rear_left)
  step_is_between(now, targets, :rear_right)
}

// Bounds the twist after one jack's step, by the twist now and the twist at the targets.
proof fn step_is_between(now: Chassis, targets: [Extension; 4], corner: Corner) {
  spec next = now.nudged(corner, targets[Int(corner)])
  spec end = now.with_jacks(targets)
  claim -winding(next.jacks, now.jacks) * mm
    <= next.stance().twist - now.stance().twist
    <= winding(now.jacks, next.jacks) * mm
  claim -winding(targets, next.jacks) * mm
    <= end.stance().twist - next.stance().twist
    <= winding(next.jacks, targets) * mm

  // The first claim is about the step, and the second about the rest of the way.
  twist_follows_jacks(now, next)
  twist_follows_jacks(next, end)
}

pub proof fn nudge_gets_nearer(now: Chassis, corner: Corner, targets: [Extension; 4]) {
  require now.jacks[Int(corner)] != targets[Int(corner)]

  claim travel(now.nudged(corner, targets[Int(corner)]).jacks, targets) < travel(now.jacks, targets)
}
