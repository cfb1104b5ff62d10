// Where the books are shelved, and how much of the whole weight each corner bears.
must not panic

import ./corners { Corner, kg, per_corner }

pub const empty_front_corner = 1_600 * kg
const empty_rear_corner = 1_900 * kg

pub type BayKg = Int where 0 <= it <= 500
pub type CornerWeight = Int where empty_front_corner <= it <= 3_500 * kg

// A bay's place is given by how many tenths of its weight fall on the front axle, and how many on
// the left side.
pub table Bay  | code: Str | front_tenths: Tenths | left_tenths: Tenths {
  front_left   | "FL"      | 8                    | 9
  front_right  | "FR"      | 8                    | 1
  middle_left  | "ML"      | 5                    | 9
  middle_right | "MR"      | 5                    | 1
  rear_left    | "RL"      | 1                    | 9
  rear_right   | "RR"      | 1                    | 1
}

pub type Tenths = Int where 0 <= it <= 10

pub data Books { bays: [BayKg; 6] = [0; 6] }

// The least and the most that each corner's weight can be, whatever books are loaded.
pub const empty_weights = Books {}.corner_weights()
pub const full_weights = Books { bays: [500; 6] }.corner_weights()

// What each corner bears while the frame isn't twisted.
pub fn Books.corner_weights(self) -> [CornerWeight; 4] {
  // Every kilogram of the 7-tonne vehicle and of its books rests on some corner.
  claim result.sum() == (7_000 + @bays.sum()) * kg

  // Each bay's books are shared out by the percentages in README.md.
  claim result[0] == 1_600_000 + @grams_at([72, 8, 45, 5, 9, 1])
  claim result[1] == 1_600_000 + @grams_at([8, 72, 5, 45, 1, 9])
  claim result[2] == 1_900_000 + @grams_at([18, 2, 45, 5, 81, 9])
  claim result[3] == 1_900_000 + @grams_at([2, 18, 5, 45, 9, 81])

  per_corner(corner => @weight_on(corner))
}

spec fn Books.grams_at(self, percents: [Int; 6]) -> Int {
  Bay.all.sum(bay => @bays[Int(bay)] * percents[Int(bay)] * 10)
}

fn Books.weight_on(self, corner: Corner) -> CornerWeight {
  empty = if corner.is_front { empty_front_corner } else { empty_rear_corner }
  empty + Bay.all.sum(bay => @bays[Int(bay)] * grams_per_kg(bay, corner))
}

// The lever rule: how much of each kilogram in the bay falls on the corner.
fn grams_per_kg(bay: Bay, corner: Corner) -> Int {
  along = if corner.is_front { bay.front_tenths } else { 10 - bay.front_tenths }
  across = if corner.is_left { bay.left_tenths } else { 10 - bay.left_tenths }
  along * across * (kg / 100)
}

expect Books {}.corner_weights() == [1_600_000, 1_600_000, 1_900_000, 1_900_000]

expect Books { bays: [100, 0, 0, 0, 0, 0] }.corner_weights()
  == [1_672_000, 1_608_000, 1_918_000, 1_902_000]
