// Plans automatic leveling, and says which jacks need blocks. It moves nothing.
must not panic

part proofs/leveling

import ./books { CornerWeight, empty_weights, full_weights }
import ./chassis { Chassis, Extension, jack_clearance, stroke_mm }
import ./corners { Corner, kg, mm, per_corner }
import ./ground { Blocks, Patch, block_height }
import ./statics

// Every jack takes at least this much, so that the floor doesn't rock on the suspension.
const firm_load = 500 * kg

// The extensions that make the floor flat, or none if a jack is too short.
pub fn plan(chassis: Chassis) -> [Extension; 4]? {
  claim if has_reserve(chassis) { result is not none }
  claim if result is some(targets) { chassis.with_jacks(targets).stance().is_flat() } by {
    if result is some(targets) { plan_is_flat(chassis, targets) }
  }

  height = floor_height(chassis, chassis.books.corner_weights())
  [
    try extension_for(chassis, :front_left, height),
    try extension_for(chassis, :front_right, height),
    try extension_for(chassis, :rear_left, height),
    try extension_for(chassis, :rear_right, height),
  ]
}

// The lowest that a flat floor can be, which leaves the jacks the most stroke.
fn floor_height(chassis: Chassis, weights: [CornerWeight; 4]) -> Int {
  lowest = per_corner(corner => lowest_at(chassis, corner, weights[Int(corner)]))
  max(max(lowest[0], lowest[1]), max(lowest[2], lowest[3]))
}

// A corner has to be high enough to load its jack, and can't be lower than a retracted jack lets
// it.
fn lowest_at(chassis: Chassis, corner: Corner, weight: CornerWeight) -> Int {
  footing = chassis.footing_at(corner, 0)
  max(footing.height_on_wheel(weight - firm_load), footing.height_under(weight))
}

inline fn extension_for(chassis: Chassis, corner: Corner, height: Int) -> Extension? {
  travel = chassis.footing_at(corner, 0).jack_travel_to(height, chassis.weight(corner))
  Extension.of(travel.ceil_div(mm))
}

// Whether the jacks will still be long enough to level the floor, however the ground settles and
// whatever books are loaded or carried off.
pub fn has_reserve(chassis: Chassis) -> Bool {
  Corner.all.all(corner => jack_has_reserve(chassis, corner))
}

pub fn jack_has_reserve(chassis: Chassis, corner: Corner) -> Bool {
  shortfall(chassis, corner, chassis.site.patch(corner, :jack)) <= 0
}

// Whether each jack that had its reserve still has it, wherever the lift is.
pub spec fn no_new_short_jack(before: Chassis, after: Chassis) -> Bool {
  Corner.all.all(corner => jack_has_reserve(after, corner) or not jack_has_reserve(before, corner))
}

// Whether some jack would lack its reserve on any stack of blocks, up to the tallest.
pub spec fn is_beyond_blocks(chassis: Chassis) -> Bool {
  any corner: Corner {
    every stack: Blocks {
      not jack_has_reserve(chassis.with_blocks(corner, :jack, stack), corner)
    }
  }
}

// Whether some jack lacks its reserve, and blocks could give one to each that does.
pub spec fn can_be_blocked(chassis: Chassis) -> Bool {
  not has_reserve(chassis) and not is_beyond_blocks(chassis)
}

// How many blocks this jack needs in all to have that reserve, or none if it has enough. The answer
// can be more than will stack.
pub fn blocks_needed(chassis: Chassis, corner: Corner) -> Int? {
  claim (result is none) == jack_has_reserve(chassis, corner)

  // That many blocks are enough for this jack, and no fewer are.
  claim if result is some(count) {
    every stack: Blocks {
      jack_has_reserve(chassis.with_blocks(corner, :jack, stack), corner) == (stack >= count)
    }
  }

  // A full stack does, unless more are asked for.
  claim jack_has_reserve(chassis.with_blocks(corner, :jack, 4), corner) == ((result else 0) <= 4)

  var patch = copy chassis.site.patch(corner, :jack)
  if shortfall(chassis, corner, patch) <= 0 { return none }

  // The first block may be enough just because it spreads the load.
  patch.blocks = max(patch.blocks, 1)
  patch.blocks + max(shortfall(chassis, corner, patch), 0).ceil_div(block_height)
}

// How much too short a jack on this patch could turn out to be. It assumes the worst: that the jack
// bears all that its corner ever can, with every bay full, until the ground stops sinking, that no
// other corner sinks, and that the wheels then rise because the books have all gone.
fn shortfall(chassis: Chassis, corner: Corner, patch: Patch) -> Int {
  greatest_load = statics.greatest_load(full_weights, corner)
  held_at = patch.final_surface(greatest_load)
    + stroke_mm * mm
    - jack_clearance
    - statics.jack_squeeze(full_weights[Int(corner)])
  floor_height(chassis, empty_weights) - held_at
}
