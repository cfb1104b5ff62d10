// The loaded vehicle on its site.
must not panic

import ./books { Bay, BayKg, Books }
import ./corners { Corner, mm, per_corner }
import ./ground { Patch, Site, Support }
import ./statics { Footing, Stance }

// How far a retracted jack's foot is above the bottom of an unloaded wheel.
const jack_clearance = 350 * mm

pub type Chassis { pub readonly site: Site = Site.new(), pub readonly books: Books = Books {} }

pub fn Chassis.new() -> Chassis { Chassis {} }

pub fn Chassis.stance(self) -> Stance {
  statics.solve(per_corner(corner => @footing(corner)), @books.corner_weights())
}

fn Chassis.footing(self, corner: Corner) -> Footing {
  Footing {
    wheel: @site.patch(corner, :wheel).surface(),
    jack: @site.patch(corner, :jack).surface() - jack_clearance,
  }
}

// The air under a wheel or a jack's foot.
pub fn Chassis.gap(self, corner: Corner, support: Support) -> Int {
  max(@stance().height(corner) - @footing(corner).touches_at(support), 0)
}

pub fn Chassis.load_books(edit self, bay: Bay, weight: BayKg) { @books.bays[Int(bay)] = weight }

pub fn Chassis.set_ground(edit self, corner: Corner, support: Support, patch: Patch) {
  @site.patch(corner, support) = patch
}
