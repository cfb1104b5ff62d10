// The wheelchair lift's platform and motor. The vehicle decides when it may run.
must not panic

// It takes this many seconds to go from stowed to the ground, or back.
pub const full_travel = 20

pub type Travel = Int where 0 <= it <= full_travel
pub type Motor = off | lowering | stowing

pub type Lift { pub readonly travel: Travel = 0, pub readonly motor: Motor = :off }
  where not (motor is :lowering and travel == full_travel)
    and not (motor is :stowing and travel == 0)

pub fn Lift.new() -> Lift { Lift {} }

pub fn Lift.is_running(self) -> Bool { @motor is not :off }

pub fn Lift.is_stowed(self) -> Bool { @travel == 0 and @motor is :off }

pub fn Lift.lower(edit self) { self = running(@travel, :lowering) }

pub fn Lift.stow(edit self) { self = running(@travel, :stowing) }

pub fn Lift.halt(edit self) { @motor = :off }

// Lets one second pass.
pub fn Lift.advance(edit self) {
  match @motor {
    :off => {}
    :lowering => self = running(@travel + 1, :lowering)
    :stowing => self = running(@travel - 1, :stowing)
  }
}

// The motor cuts out at the end of its run.
fn running(travel: Travel, motor: Motor) -> Lift {
  end = if motor is :lowering { full_travel } else { 0 }
  Lift { travel, motor: if travel == end { :off } else { motor } }
}
