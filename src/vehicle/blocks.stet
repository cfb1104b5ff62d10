// Blocks are slid in and out by hand, so they never lift the vehicle or drop it.
part of vehicle

pub fn Vehicle.set_blocks(edit self, corner: Corner, support: Support, blocks: Blocks)
    fails Refusal {
  spec wanted = (old @chassis).with_blocks(corner, support, blocks)
  claim if blocks < (old @chassis).site.patch(corner, support).blocks {
    succeeds == (old self).may_take_blocks_out(corner, support, blocks)
      and no_new_short_jack_under_lift(old self, self)
  } else {
    succeeds == (old self).may_put_blocks_in(corner, support, blocks)
  }

  claim if succeeds { self == Vehicle { ..old self, chassis: wanted } } else { self == old self }

  // No corner moves by as much as 0.01 mm, however twisted the frame is.
  claim @chassis.stance().is_still_at((old @chassis).stance())

  @check_at_rest()
  if blocks < @chassis.site.patch(corner, support).blocks {
    @take_blocks_out(corner, support, blocks)
  } else {
    @put_blocks_in(corner, support, blocks)
  }
}

// ## Putting blocks in

// There has to be 50 mm of air for each, and the lift mustn't get its first short jack.
spec fn Vehicle.may_put_blocks_in(self, corner: Corner, support: Support, blocks: Blocks) -> Bool {
  wanted = @chassis.with_blocks(corner, support, blocks)
  @is_at_rest()
    and (blocks - @chassis.site.patch(corner, support).blocks) * 50_000_000
      <= @chassis.gap(corner, support)
    and (@lift.is_stowed() or leveling.has_reserve(wanted) or not leveling.has_reserve(@chassis))
}

// Builds the stack up to `blocks`.
fn Vehicle.put_blocks_in(edit self, corner: Corner, support: Support, blocks: Blocks)
    fails Refusal {
  proved require @is_at_rest() and blocks >= @chassis.site.patch(corner, support).blocks

  claim succeeds == (old self).may_put_blocks_in(corner, support, blocks)

  added = blocks - @chassis.site.patch(corner, support).blocks
  if added * ground.block_height > @chassis.gap(corner, support) { fail Refusal.no_room }

  proof chassis.blocks_that_fit_move_nothing(@chassis, corner, support, blocks)
  var changed = copy @chassis
  changed.set_blocks(corner, support, blocks)

  // A block can raise the lowest flat floor, and so leave another jack short. That's allowed while
  // some jack is short already.
  if leveling.has_reserve(@chassis) { @check_reserve_is_kept(changed) }
  @chassis = changed
}

// ## Taking blocks out

// They have to be loose, and the lift mustn't get any new short jack.
spec fn Vehicle.may_take_blocks_out(
  self,
  corner: Corner,
  support: Support,
  blocks: Blocks,
) -> Bool {
  wanted = @chassis.with_blocks(corner, support, blocks)
  stance = @chassis.stance()
  @is_at_rest()
    and stance.load(corner, support) == 0
    and (stance.twist.abs() <= 25_000_000 or wanted.stance().is_still_at(stance))
    and (@lift.is_stowed() or leveling.no_new_short_jack(@chassis, wanted))
}

// Takes the stack down to `blocks`.
fn Vehicle.take_blocks_out(edit self, corner: Corner, support: Support, blocks: Blocks)
    fails Refusal {
  proved require @is_at_rest() and blocks < @chassis.site.patch(corner, support).blocks

  claim succeeds == (old self).may_take_blocks_out(corner, support, blocks)

  proof chassis.loose_blocks_move_nothing(@chassis, corner, support, blocks)
  changed = slide_out(@chassis, corner, support, blocks) else fail Refusal.under_load
  @check_reserve_is_kept(changed)
  @chassis = changed
}

// The chassis with just `blocks` left in the stack, or none if the others aren't loose.
fn slide_out(before: Chassis, corner: Corner, support: Support, blocks: Blocks) -> Chassis? {
  stance = before.stance()
  if stance.load(corner, support) > 0 { return none }
  var after = copy before
  after.set_blocks(corner, support, blocks)

  // Past the twist limit the vehicle can balance on two corners, and lean on blocks with no load.
  if after.stance().has_moved_from(stance) { none } else { after }
}
