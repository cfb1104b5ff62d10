// The loaded vehicle on its site. Only this module can move a jack, and it guards the frame.
must not panic

part proofs/chassis

import ./books { Bay, BayKg, Books, CornerWeight, full_weights }
import ./corners { Corner, mm, per_corner }
import ./ground { Blocks, Patch, Rainfall, Site, Support }
import ./statics { Footing, Stance }

// How far a retracted jack's foot is above the bottom of an unloaded wheel.
pub const jack_clearance = 350 * mm

pub const stroke_mm = 550

pub type Extension = Int where 0 <= it <= stroke_mm

pub type Chassis {
  pub readonly site: Site = Site.new(),
  pub readonly books: Books = Books {},
  pub readonly jacks: [Extension; 4] = [0; 4],
}
  // Jacks move one at a time, a millimetre at a time, so the frame is spared all along the way.
  claim every method {
    @jacks == old @jacks or (travel(old @jacks, @jacks) == 1 and spares_frame(old self, self))
  }

pub spec fn travel(from: [Extension; 4], to: [Extension; 4]) -> Int {
  Corner.all.sum(corner => (to[Int(corner)] - from[Int(corner)]).abs())
}

// The frame ends within its 25 mm limit. If the ground had already twisted it further than that,
// it ends no worse.
pub spec fn spares_frame(before: Chassis, after: Chassis) -> Bool {
  after.stance().twist.abs() <= 25_000_000
    or after.stance().twist.abs() <= before.stance().twist.abs()
}

pub fn Chassis.new() -> Chassis { Chassis {} }

pub fn Chassis.stance(self) -> Stance {
  // The wheels and jacks carry exactly the 7-tonne vehicle and its books, in grams.
  claim Corner.all.sum(corner => result.carried(corner)) == (7_000 + @books.bays.sum()) * 1_000

  // Each corner bears its own weight, give or take the tonne that twists the frame by 25 mm.
  claim every corner: Corner {
    (result.carried(corner) - @weight(corner)) * 25
      == if corner is :front_left | :rear_right { result.twist } else { -result.twist }
  }

  // Each wheel and jack is squeezed between its own corner and its own ground. A retracted jack is
  // 350 mm shorter than a wheel.
  claim every corner: Corner {
    wheel = @site.patch(corner, :wheel).surface()
    jack = @site.patch(corner, :jack).surface() + (@jacks[Int(corner)] - 350) * 1_000_000
    statics.obeys_springs(Footing { wheel, jack }, result.corners[Int(corner)])
  }

  statics.solve(@footings(), @books.corner_weights())
}

pub fn Chassis.is_level(self) -> Bool { @stance().is_level() }

pub fn Chassis.weight(self, corner: Corner) -> CornerWeight { @books.corner_weights()[Int(corner)] }

pub fn Chassis.footings(self) -> [Footing; 4] { per_corner(corner => @footing(corner)) }

fn Chassis.footing(self, corner: Corner) -> Footing { @footing_at(corner, @jacks[Int(corner)]) }

pub fn Chassis.footing_at(self, corner: Corner, extension: Extension) -> Footing {
  Footing {
    wheel: @site.patch(corner, :wheel).surface(),
    jack: @site.patch(corner, :jack).surface() + extension * mm - jack_clearance,
  }
}

// The air under a wheel or a jack's foot.
pub fn Chassis.gap(self, corner: Corner, support: Support) -> Int {
  max(@stance().height(corner) - @footing(corner).touches_at(support), 0)
}

pub fn Chassis.load_books(edit self, bay: Bay, weight: BayKg) { @books.bays[Int(bay)] = weight }

pub fn Chassis.set_ground(edit self, corner: Corner, support: Support, patch: Patch) {
  @site.patch(corner, support) = patch
}

pub fn Chassis.rain(edit self, rainfall: Rainfall) {
  claim self == (old self).after_rain(rainfall)

  for corner in Corner.all {
    @site.patch(corner, :wheel).soak(rainfall)
    @site.patch(corner, :jack).soak(rainfall)
  }
}

pub spec fn Chassis.after_rain(self, rainfall: Rainfall) -> Chassis {
  Chassis { ..self, site: @site.after_rain(rainfall) }
}

pub fn Chassis.set_blocks(edit self, corner: Corner, support: Support, blocks: Blocks) {
  claim self == (old self).with_blocks(corner, support, blocks)

  @site.patch(corner, support).blocks = blocks
}

// The same chassis with another stack of blocks in one place.
pub spec fn Chassis.with_blocks(self, corner: Corner, support: Support, blocks: Blocks) -> Chassis {
  spec rise = (blocks - @site.patch(corner, support).blocks) * ground.block_height
  claim every each: Corner {
    every kind: Support {
      result.site.patch(each, kind).surface()
        == @site.patch(each, kind).surface()
          + if each == corner and kind == support { rise } else { 0 }
    }
  }

  var site = @site
  site.patch(corner, support).blocks = blocks
  Chassis { ..self, site }
}

pub fn Chassis.leave_site(edit self) { @site = Site.new() }

// Lets the ground sink for one second.
pub fn Chassis.settle(edit self) {
  claim @books == old @books and @jacks == old @jacks
  claim @site.softness() == (old @site).softness()
  claim self == old self or @site.sunk() > (old @site).sunk()

  // The ground only goes down, and never past where its corner's greatest load would take it.
  claim every corner: Corner {
    every support: Support {
      @site.patch(corner, support).surface() <= (old @site).patch(corner, support).surface()
    }
  }

  claim every corner: Corner {
    @lowest_jack_surface(corner) == (old self).lowest_jack_surface(corner)
  }

  stance = @stance()
  prove every corner: Corner {
    stance.carried(corner) <= statics.greatest_load(full_weights, corner)
  }

  for corner in Corner.all {
    @site.patch(corner, :wheel).settle(stance.load(corner, :wheel))
    @site.patch(corner, :jack).settle(stance.load(corner, :jack))
  }
}

// The same chassis once the ground has sunk for one second.
pub spec fn Chassis.settled(self) -> Chassis {
  var after = self
  after.settle()
  after
}

spec fn Chassis.lowest_jack_surface(self, corner: Corner) -> Int {
  @site.patch(corner, :jack).final_surface(statics.greatest_load(full_weights, corner))
}

// The same chassis with its jacks somewhere else.
pub spec fn Chassis.with_jacks(self, jacks: [Extension; 4]) -> Chassis { Chassis { ..self, jacks } }

pub spec fn Chassis.with_jack(self, corner: Corner, extension: Extension) -> Chassis {
  var jacks = @jacks
  jacks[Int(corner)] = extension
  @with_jacks(jacks)
}

// The same chassis with one jack a millimetre nearer to `target`.
pub spec fn Chassis.nudged(self, corner: Corner, target: Extension) -> Chassis {
  @with_jack(corner, @jacks[Int(corner)] + (target - @jacks[Int(corner)]).sign())
}

// Whether the frame would be within its limit with the jacks there.
pub spec fn Chassis.can_rest_at(self, jacks: [Extension; 4]) -> Bool {
  @with_jacks(jacks).stance().twist.abs() <= 25_000_000
}

pub spec fn Chassis.can_nudge(self, corner: Corner, target: Extension) -> Bool {
  @jacks[Int(corner)] != target and spares_frame(self, @nudged(corner, target))
}

// Moves a jack one millimetre toward `target`, or returns false if the frame can't take that.
pub fn Chassis.nudge(edit self, corner: Corner, target: Extension) -> Bool {
  require @jacks[Int(corner)] != target

  spec next = (old self).nudged(corner, target)
  claim result == spares_frame(old self, next)
  claim self == if result { next } else { old self }

  var moved = copy self
  moved.jacks[Int(corner)] += if target > @jacks[Int(corner)] { 1 } else { -1 }
  if moved.stance().twist.abs() > max(statics.twist_limit, @stance().twist.abs()) { return false }
  self = moved
  true
}
