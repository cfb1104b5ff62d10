// The pump's speed, and the move that it's working on. vehicle.stet decides when it may run.
must not panic

import ./chassis { Extension }

// How many steps of a millimetre the jacks take between them each second. At 0 they arrive at once.
pub type Speed = Int where 0 <= it <= 100

pub type Ending = done | twist | lift_out

pub type Move =
  | idle  // There has been no move since the speed was set.
  | running(targets: [Extension; 4])
  | ended(Ending)

pub fn Move.is_running(self) -> Bool { self is :running(_) }
