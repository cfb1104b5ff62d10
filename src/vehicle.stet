// The bookmobile as callers see it.
must not panic

import ./books { Bay, BayKg, Books }

pub type Vehicle { pub readonly books: Books = Books {} }

pub fn Vehicle.new() -> Vehicle { Vehicle {} }

pub fn Vehicle.load_books(edit self, bay: Bay, weight: BayKg) { @books.bays[Int(bay)] = weight }
