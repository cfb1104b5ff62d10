// What happens to the vehicle at a stop: books, new ground and rain.
part of vehicle

pub fn Vehicle.load_books(edit self, bay: Bay, weight: BayKg) {
  claim @chassis.books.bays[Int(bay)] == weight
  claim if @chassis.is_level() { @lift == old @lift }

  @chassis.load_books(bay, weight)
  if not @chassis.is_level() { @lift.halt() }
}

pub fn Vehicle.set_ground(edit self, corner: Corner, support: Support, patch: Patch) {
  claim @chassis.site.patch(corner, support) == patch
  claim if @chassis.is_level() { @lift == old @lift }

  @chassis.set_ground(corner, support, patch)
  if not @chassis.is_level() { @lift.halt() }
}

// Softer ground could let a jack sink out of reach, which would strand a lift that's out.
pub fn Vehicle.rain(edit self, rainfall: Rainfall) fails Refusal {
  spec wanted = (old @chassis).after_rain(rainfall)
  claim fails
    == (not (old @lift).is_stowed() and not leveling.no_new_short_jack(old @chassis, wanted))
  claim if succeeds { self == Vehicle { ..old self, chassis: wanted } } else { self == old self }

  var soaked = copy @chassis
  soaked.rain(rainfall)
  @check_reserve_is_kept(soaked)
  @chassis = soaked
}
