// Why the planned extensions make the floor flat, and why a reserve lasts.
part of leveling

proof fn plan_is_flat(chassis: Chassis, targets: [Extension; 4]) {
  spec height = floor_height(chassis, chassis.books.corner_weights())

  require every corner: Corner {
    extension_for(chassis, corner, height) == targets[Int(corner)]
  }

  claim chassis.with_jacks(targets).stance().is_flat()

  holds_at_floor_height(chassis, :front_left, targets[0])
  holds_at_floor_height(chassis, :front_right, targets[1])
  holds_at_floor_height(chassis, :rear_left, targets[2])
  holds_at_floor_height(chassis, :rear_right, targets[3])
  statics.even_corners_are_flat(
    chassis.with_jacks(targets).footings(),
    chassis.books.corner_weights(),
    height,
  )
}

// At its planned extension, a jack holds its own corner at the floor's height, or just above.
proof fn holds_at_floor_height(chassis: Chassis, corner: Corner, extension: Extension) {
  spec height = floor_height(chassis, chassis.books.corner_weights())

  require extension_for(chassis, corner, height) == extension

  claim 0
    <= chassis.footing_at(corner, extension).height_under(chassis.weight(corner)) - height
    <= statics.most_overshoot
}

pub proof fn plan_ignores_the_jacks(before: Chassis, after: Chassis) {
  require before.site == after.site and before.books == after.books

  claim plan(before) == plan(after)
}

// Sinking never uses up a jack's reserve, so a site that has it can always be planned for.
pub proof fn settling_keeps_the_reserve(before: Chassis) {
  claim no_new_short_jack(before, before.settled())

  after = before.settled()
  prove every corner: Corner {
    weight = empty_weights[Int(corner)]
    lowest_at(after, corner, weight) <= lowest_at(before, corner, weight)
  }
}
