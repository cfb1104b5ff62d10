// The vehicle's four corners, and the units that the physics works in.
//
// Lengths are whole nanometres and loads are whole grams. That's fine enough for rounding not to
// show, and the same commands give the same answers on every machine.
must not panic

pub const mm = 1_000_000
pub const kg = 1_000

// An array of four holds a value for each corner, in this order.
pub table Corner | code: Str | is_front: Bool | is_left: Bool {
  front_left     | "FL"      | true           | true
  front_right    | "FR"      | true           | false
  rear_left      | "RL"      | false          | true
  rear_right     | "RR"      | false          | false
}

pub fn per_corner<T>(value_at: fn(Corner) -> T) -> [T; 4] {
  [value_at(:front_left), value_at(:front_right), value_at(:rear_left), value_at(:rear_right)]
}
