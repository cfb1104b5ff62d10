// What moving a block or a jack does to the stance.
part of chassis

// Blocks that bear nothing can come out, and blocks that fit can go in, without moving the floor.
pub proof fn idle_blocks_move_nothing(
  before: Chassis,
  corner: Corner,
  support: Support,
  blocks: Blocks,
) {
  spec extra = blocks - before.site.patch(corner, support).blocks

  require extra >= 0 or before.stance().load(corner, support) == 0
  require extra * ground.block_height <= before.gap(corner, support)

  spec after = before.with_blocks(corner, support, blocks)
  claim if before.stance().twist.abs() <= statics.twist_limit {
    after.stance().is_still_at(before.stance())
  }

  prove extra <= 0
    or after.footings()[Int(corner)].touches_at(support) <= before.stance().height(corner)
  prove every i in 0..4 {
    statics.only_idle_supports_differ(
      before.footings()[i],
      after.footings()[i],
      before.stance().corners[i],
    )
  } by {
    cases i
    cases corner
    cases support
  }

  if before.stance().twist.abs() <= statics.twist_limit {
    statics.idle_supports_move_nothing(
      before.footings(),
      after.footings(),
      before.books.corner_weights(),
    )
  }
}
