// Blocks are slid in and out by hand, so they never lift the vehicle or drop it.
part of vehicle

pub fn Vehicle.set_blocks(edit self, corner: Corner, support: Support, blocks: Blocks)
    fails Refusal {
  spec before = old @chassis
  spec wanted = before.with_blocks(corner, support, blocks)
  spec extra = blocks - before.site.patch(corner, support).blocks
  spec are_loose = before.stance().load(corner, support) == 0
    and (before.stance().twist.abs() <= 25_000_000 or wanted.stance().is_still_at(before.stance()))

  // Blocks come out only if they're loose, and go in only if there's 50 mm of air for each.
  claim succeeds
    == ((old self).is_at_rest()
      and (extra >= 0 or are_loose)
      and extra * 50_000_000 <= before.gap(corner, support)
      and ((old @lift).is_stowed()
        or leveling.no_new_short_jack(before, wanted)
        or (extra > 0 and not leveling.has_reserve(before))))
  claim if succeeds { self == Vehicle { ..old self, chassis: wanted } } else { self == old self }

  // Taking blocks out leaves every jack the reserve that it had.
  claim if extra <= 0 { no_new_short_jack_under_lift(old self, self) }

  // No corner moves by as much as 0.01 mm, however twisted the frame is.
  claim @chassis.stance().is_still_at(before.stance())

  @check_at_rest()
  added = blocks - @chassis.site.patch(corner, support).blocks
  if added < 0 and @chassis.stance().load(corner, support) > 0 { fail Refusal.under_load }
  if added * ground.block_height > @chassis.gap(corner, support) { fail Refusal.no_room }

  proof chassis.idle_blocks_move_nothing(@chassis, corner, support, blocks)
  var changed = copy @chassis
  changed.set_blocks(corner, support, blocks)

  // Past the twist limit the vehicle can balance on two corners, and lean on blocks with no load.
  if added < 0 and changed.stance().has_moved_from(@chassis.stance()) { fail Refusal.under_load }

  // While a jack is short, blocks may go in even where that leaves another one short.
  if added < 0 or leveling.has_reserve(@chassis) { @check_reserve_is_kept(changed) }
  @chassis = changed
}
