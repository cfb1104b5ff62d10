// The ground under the wheels and the jacks.
must not panic

import ./corners { Corner, mm, per_corner }
import ./statics { Load }

// Each second, the ground sinks by this fraction of what it has left to sink.
const settling_seconds = 300

const max_softness = 100

pub const block_height = 50 * mm
pub const max_blocks = 4

// A block, or a stack of them, spreads its load over this many times as much ground.
const block_spread = 4

pub type Blocks = Int where 0 <= it <= max_blocks
pub type Support = wheel | jack
pub type HeightMm = Int where -500 <= it <= 500

// How far the ground sinks in the end, in millimetres per tonne, or nanometres per gram.
pub type Softness = Int where 0 <= it <= max_softness

// How much a shower adds to the ground's softness.
pub type Rainfall = Int where 0 <= it <= 100

// The softest ground under the greatest load sinks this far.
const max_sinkage = 700 * mm

type Sinkage = Int where 0 <= it <= max_sinkage

// The ground under one wheel or one jack, and the blocks on it.
pub type Patch {
  height: HeightMm = 0,
  pub readonly softness: Softness = 0,
  pub readonly sunk: Sinkage = 0,
  pub blocks: Blocks = 0,
}

pub fn Patch.new(height: HeightMm, softness: Softness) -> Patch { Patch { height, softness } }

// The height of what the wheel or jack stands on.
pub fn Patch.surface(self) -> Int {
  claim result == (@height + 50 * @blocks) * 1_000_000 - @sunk

  @height * mm - @sunk + @blocks * block_height
}

// Where that surface would end up under a load that stayed.
pub fn Patch.final_surface(self, load: Load) -> Int { @surface() + @sunk - @final_sinkage(load) }

// Lets one second pass under a load.
pub fn Patch.settle(edit self, load: Load) {
  // Ground never springs back.
  claim @surface() <= (old self).surface()

  // It doesn't sink past where a greater load would take it.
  claim every greater: Load {
    if greater >= load { @final_surface(greater) == (old self).final_surface(greater) }
  }

  @sunk += (@final_sinkage(load) - @sunk).ceil_div(settling_seconds)
}

// Ground that doesn't sink at all is paving, which rain can't soften.
pub fn Patch.soak(edit self, rainfall: Rainfall) {
  if @softness > 0 { @softness = min(@softness + rainfall, max_softness) }
}

// The same patch after a shower, with its height, its blocks and its rut as they were.
spec fn Patch.after_rain(self, rainfall: Rainfall) -> Patch {
  if @softness == 0 { return self }
  Patch { ..self, softness: if @softness + rainfall > 100 { 100 } else { @softness + rainfall } }
}

fn Patch.final_sinkage(self, load: Load) -> Sinkage {
  spread = if @blocks > 0 { block_spread } else { 1 }
  max(@sunk, load * @softness / spread)
}

// One stop. It's flat and hard until a caller says otherwise.
pub type Site { wheels: [Patch; 4] = [Patch {}; 4], jacks: [Patch; 4] = [Patch {}; 4] }

pub fn Site.new() -> Site { Site {} }

// A site has a patch under each of four wheels and four jacks, so it can't sink for ever.
pub const max_total_sinkage = 8 * max_sinkage

// How far all the ground has sunk, added up.
pub spec fn Site.sunk(self) -> Int {
  claim result <= max_total_sinkage

  Corner.all.sum(corner => @wheels[Int(corner)].sunk + @jacks[Int(corner)].sunk)
}

// The softness under each corner's wheel and jack.
pub spec fn Site.softness(self) -> [(Softness, Softness); 4] {
  per_corner(corner => (@wheels[Int(corner)].softness, @jacks[Int(corner)].softness))
}

pub spec fn Site.after_rain(self, rainfall: Rainfall) -> Site {
  Site {
    wheels: per_corner(corner => @wheels[Int(corner)].after_rain(rainfall)),
    jacks: per_corner(corner => @jacks[Int(corner)].after_rain(rainfall)),
  }
}

pub fn Site.patch(self, corner: Corner, support: Support) -> edit Patch {
  match support {
    :wheel => @wheels[Int(corner)]
    :jack => @jacks[Int(corner)]
  }
}
