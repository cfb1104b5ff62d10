// Works out how the vehicle stands: what touches the ground, what each support carries, and how the
// floor tilts and twists.
//
// Each corner has a wheel and a jack side by side, which are springs that can only push. Balance
// fixes three of the four corner loads. The fourth unknown is the *warp*: the load that is moved
// from each corner of one diagonal to each corner of the other. Warp twists the frame, and the
// vehicle rests at the warp whose twist matches the heights of its corners.
must not panic

part proofs/statics

import ./books { CornerWeight }
import ./corners { Corner, kg, mm, per_corner }
import ./ground { Support }

// How far each part gives, in nanometres per gram, which is also millimetres per tonne.
const wheel_give = 40
const jack_give = 2
const frame_give = 25

const wheelbase_mm = 5_000
const track_mm = 2_000

pub const twist_limit = 25 * mm
const level_limit = 10_000    // micrometres per metre, either way
const still_limit = mm / 100  // A corner that shifts less than this hasn't moved.

// A height of 0 is where an unloaded wheel just touches ground of height 0.
pub type Height = Int where -5_000 * mm <= it <= 5_000 * mm
pub type Load = Int where 0 <= it <= 7_000 * kg

// The heights of a corner at which its wheel and its jack just touch the ground.
pub data Footing { wheel: Height, jack: Height }

pub data CornerStance { height: Int, wheel_load: Load, jack_load: Load }
  where -50_000 * mm <= height <= 50_000 * mm

// `twist` is FL + RR - FR - RL, of the corners' heights.
pub data Stance { corners: [CornerStance; 4], twist: Int } where -100 * mm <= twist <= 100 * mm

pub fn solve(footings: [Footing; 4], weights: [CornerWeight; 4]) -> Stance {
  // The supports carry the whole weight. Each side and each axle carries its own share of it, so
  // the vehicle is in balance.
  claim every a: Corner {
    every b: Corner {
      if diagonal_sign(a) != diagonal_sign(b) {
        result.carried(a) + result.carried(b) == weights[Int(a)] + weights[Int(b)]
      }
    }
  }

  claim every corner: Corner { result.carried(corner) <= greatest_load(weights, corner) }

  // The twist that's reported is the one that the corners' heights show.
  claim result.twist
    == result.height(:front_left)
      + result.height(:rear_right)
      - result.height(:front_right)
      - result.height(:rear_left)

  // The frame twists 25 mm for each tonne that the front left corner gains.
  claim result.twist == (result.carried(:front_left) - weights[0]) * 25

  // Each wheel and each jack pushes as hard as it's squeezed.
  claim every corner: Corner {
    obeys_springs(footings[Int(corner)], result.corners[Int(corner)])
  }

  warp = find_warp(footings, weights)
  misfit = misfit_at(warp, footings, weights)

  // A misfit is left if a corner has shed all its load, and then that corner hangs in the air. The
  // same corner takes up what rounding leaves, which is under a micrometre.
  hanging = if misfit < 0 {
    lighter(weights, :front_left, :rear_right)
  } else {
    lighter(weights, :front_right, :rear_left)
  }

  Stance {
    corners: per_corner(corner => {
      footing = footings[Int(corner)]
      load = weights[Int(corner)] + diagonal_sign(corner) * warp
      wheel_load = footing.wheel_share(load)
      CornerStance {
        height: footing.height_under(load) + if corner == hanging { misfit.abs() } else { 0 },
        wheel_load,
        jack_load: load - wheel_load,
      }
    }),
    twist: warp * frame_give,
  }
}

// A wheel gives 40 mm for each tonne and a jack 2 mm, to within a micrometre. One that's in the air
// isn't squeezed at all.
pub spec fn obeys_springs(footing: Footing, corner: CornerStance) -> Bool {
  (corner.wheel_load * 40 - max(footing.wheel - corner.height, 0)).abs() < 1_000
    and (corner.jack_load * 2 - max(footing.jack - corner.height, 0)).abs() < 1_000
}

// Raising a corner whose sign is 1 adds to the twist.
fn diagonal_sign(corner: Corner) -> Int {
  if corner.is_front == corner.is_left { 1 } else { -1 }
}

fn lighter(weights: [CornerWeight; 4], a: Corner, b: Corner) -> Corner {
  if weights[Int(a)] <= weights[Int(b)] { a } else { b }
}

// A corner bears the most when the lighter of its two neighbours hangs in the air.
pub fn greatest_load(weights: [CornerWeight; 4], corner: Corner) -> Load {
  weights[Int(corner)]
    + if diagonal_sign(corner) == 1 {
      min(weights[1], weights[2])
    } else {
      min(weights[0], weights[3])
    }
}

// Whether no corner would have to be pulled down.
fn is_possible(warp: Int, weights: [CornerWeight; 4]) -> Bool {
  -min(weights[0], weights[3]) <= warp <= min(weights[1], weights[2])
}

// The misfit falls as the warp grows, so this bisects for the least warp that leaves none.
fn find_warp(footings: [Footing; 4], weights: [CornerWeight; 4]) -> Int {
  claim is_possible(result, weights)
  claim not is_possible(result + 1, weights) or misfit_at(result, footings, weights) <= 0
  claim not is_possible(result - 1, weights) or misfit_at(result - 1, footings, weights) > 0

  var low: Int = -min(weights[0], weights[3]), high: Int = min(weights[1], weights[2])
  while low < high {
    invariant not is_possible(high + 1, weights) or misfit_at(high, footings, weights) <= 0

    // Every warp that has been ruled out from below leaves a misfit.
    invariant not is_possible(low - 1, weights) or misfit_at(low - 1, footings, weights) > 0

    middle = low + (high - low) / 2
    if misfit_at(middle, footings, weights) <= 0 { high = middle } else { low = middle + 1 }
  }

  low
}

// The twist that the supports ask for at this warp, less the twist that the frame would have.
fn misfit_at(warp: Int, footings: [Footing; 4], weights: [CornerWeight; 4]) -> Int {
  require is_possible(warp, weights)

  footings[0].height_under(weights[0] + warp)
    + footings[3].height_under(weights[3] + warp)
    - footings[1].height_under(weights[1] - warp)
    - footings[2].height_under(weights[2] - warp)
    - warp * frame_give
}

// How much of a corner's load is on its wheel. The jack has the rest.
fn Footing.wheel_share(self, load: Load) -> Load {
  claim result <= load

  if @wheel - load * wheel_give >= @jack { return load }
  if @jack - load * jack_give >= @wheel { return 0 }
  (@wheel - @jack + load * jack_give) / (wheel_give + jack_give)
}

// A corner rests on its wheel, its jack or both, whichever holds it highest.
pub fn Footing.height_under(self, load: Load) -> Int {
  on_wheel = @height_on_wheel(load)
  on_jack = @jack - jack_squeeze(load)
  on_both = (@wheel * jack_give + on_jack * wheel_give).floor_div(wheel_give + jack_give)
  max(max(on_wheel, on_jack), on_both)
}

pub fn Footing.height_on_wheel(self, load: Load) -> Int { @wheel - load * wheel_give }

pub fn jack_squeeze(load: Load) -> Int { load * jack_give }

// How much further the jack has to reach to hold a loaded corner at this height.
pub fn Footing.jack_travel_to(self, height: Height, load: Load) -> Int {
  wheel_load = ((@wheel - height) / wheel_give).clamp(0, load)
  height + jack_squeeze(load - wheel_load) - @jack
}

pub fn Footing.touches_at(self, support: Support) -> Height {
  match support {
    :wheel => @wheel
    :jack => @jack
  }
}

pub fn Stance.height(self, corner: Corner) -> Int { @corners[Int(corner)].height }

pub fn Stance.load(self, corner: Corner, support: Support) -> Load {
  match support {
    :wheel => @corners[Int(corner)].wheel_load
    :jack => @corners[Int(corner)].jack_load
  }
}

pub spec fn Stance.carried(self, corner: Corner) -> Int {
  @load(corner, :wheel) + @load(corner, :jack)
}

// No corner has moved by as much as a hundredth of a millimetre.
pub spec fn Stance.is_still_at(self, before: Stance) -> Bool {
  every corner: Corner { (@height(corner) - before.height(corner)).abs() < 10_000 }
}

pub fn Stance.has_moved_from(self, before: Stance) -> Bool {
  claim result == not @is_still_at(before)

  Corner.all.any(corner => (@height(corner) - before.height(corner)).abs() >= still_limit)
}

// In micrometres per metre, and positive if the front is higher.
pub fn Stance.pitch(self) -> Int {
  (@height(:front_left) + @height(:front_right) - @height(:rear_left) - @height(:rear_right))
    / (2 * wheelbase_mm)
}

// In micrometres per metre, and positive if the left is higher.
pub fn Stance.roll(self) -> Int {
  (@height(:front_left) + @height(:rear_left) - @height(:front_right) - @height(:rear_right))
    / (2 * track_mm)
}

// The diagonal to raise, by a jack or by a block under a wheel, to ease the twist.
pub fn Stance.low_diagonal(self) -> [Corner; 2] {
  if @twist > 0 { [:front_right, :rear_left] } else { [:front_left, :rear_right] }
}

// Pitch, roll and twist are each within a quarter of what counts as level, so there's room to sink.
pub spec fn Stance.is_flat(self) -> Bool {
  @pitch().abs() <= 2_500 and @roll().abs() <= 2_500 and @twist.abs() <= 6_250_000
}

// A saddle can have no pitch or roll at all, so the twist counts too.
pub fn Stance.is_level(self) -> Bool {
  // On a level floor, one side is at most 20 mm above the other, and one end at most 50 mm, to
  // within what rounding loses. The frame is within its limit too.
  spec left_over_right =
    (@corners[0].height + @corners[2].height - @corners[1].height - @corners[3].height) / 2
  spec front_over_rear =
    (@corners[0].height + @corners[1].height - @corners[2].height - @corners[3].height) / 2

  claim result
    == (left_over_right.abs() < 20_002_000
      and front_over_rear.abs() < 50_005_000
      and @twist.abs() <= 25_000_000)

  @pitch().abs() <= level_limit and @roll().abs() <= level_limit and @twist.abs() <= twist_limit
}

// Whether the pitch or the roll is both outside its limit and further from zero than it was.
pub fn Stance.tilts_worse_than(self, before: Stance) -> Bool {
  @pitch().abs() > max(level_limit, before.pitch().abs())
    or @roll().abs() > max(level_limit, before.roll().abs())
}
