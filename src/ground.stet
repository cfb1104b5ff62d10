// The ground under the wheels and the jacks.
must not panic

import ./corners { Corner, mm }

pub type Support = wheel | jack
pub type HeightMm = Int where -500 <= it <= 500

// The ground under one wheel or one jack.
pub type Patch { height: HeightMm = 0 }

pub fn Patch.new(height: HeightMm) -> Patch { Patch { height } }

// The height of what the wheel or jack stands on.
pub fn Patch.surface(self) -> Int { @height * mm }

// One stop. It's flat until a caller says otherwise.
pub type Site { wheels: [Patch; 4] = [Patch {}; 4], jacks: [Patch; 4] = [Patch {}; 4] }

pub fn Site.new() -> Site { Site {} }

pub fn Site.patch(self, corner: Corner, support: Support) -> edit Patch {
  match support {
    :wheel => @wheels[Int(corner)]
    :jack => @jacks[Int(corner)]
  }
}
