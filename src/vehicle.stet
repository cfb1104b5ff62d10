// The bookmobile as callers see it.
must not panic

import ./books { Bay, BayKg }
import ./chassis { Chassis }
import ./corners { Corner }
import ./ground { Patch, Support }

pub type Vehicle { pub readonly chassis: Chassis = Chassis.new() }

pub fn Vehicle.new() -> Vehicle { Vehicle {} }

// ## What happens to the vehicle

pub fn Vehicle.load_books(edit self, bay: Bay, weight: BayKg) { @chassis.load_books(bay, weight) }

pub fn Vehicle.set_ground(edit self, corner: Corner, support: Support, patch: Patch) {
  @chassis.set_ground(corner, support, patch)
}
