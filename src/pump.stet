// The pump's speed, and the move that it's working on. The vehicle decides when it may run.
must not panic

import ./chassis { Extension }

// How many steps of a millimetre the jacks take between them each second. At 0 they arrive at once.
pub type Speed = Int where 0 <= it <= 100

pub type Kind =
  | by_hand  // JACK or RETRACT
  | level(began_level: Bool)

pub type Ending = done | stopped | twist | lift_out | needs_blocks | repark

pub type Move =
  | idle  // There has been no move since the speed was set.
  | running(kind: Kind, targets: [Extension; 4])
  | ended(Ending)

pub fn Move.is_running(self) -> Bool { self is :running(_, _) }

pub spec fn Move.kind(self) -> Kind? {
  if self is :running(kind, _) { kind } else { none }
}
