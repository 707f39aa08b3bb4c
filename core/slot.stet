// A slot of working space, and each of the things that it can hold.
//
// Peeling only has room for one large array, so its steps take turns with the same slots. A variant
// would make each a third larger. So a slot's words are private, and each use has a name of its
// own, with its own methods. Those names are only aliases, so keep to the methods of the one in
// hand.

import ./point { Located, Point }

pub type Slot { first: i32, second: i32, third: u32 }

pub inline fn Slot.blank() -> Slot { Slot { first: 0, second: 0, third: 0 } }

// A copy of a point that a sweep has sampled.
pub type Sampled = Slot

pub inline fn Slot.sampled(point: Point, sample_number: u32) -> Sampled {
  Slot { first: point.x, second: point.y, third: sample_number }
}

pub inline fn Slot.sample_number(self) -> u32 { @third }

// A copy of a point that has survived thinning.
pub type Survivor = Slot

pub inline fn Slot.survivor(point: Point, origin: u32) -> Survivor {
  Slot { first: point.x, second: point.y, third: origin }
}

// Its slab's start, plus its number in that slab.
pub inline fn Slot.origin(self) -> u32 { @third }

// Only those two uses have a point.
pub Slot is Located {
  inline fn point(self) -> Point { Point { x: @first, y: @second } }
}

// A note about a corner that has been taken, and is waiting to be moved.
pub type Note = Slot

pub inline fn Slot.note(position: u32) -> Note { Slot { first: 0, second: 0, third: position } }

// Where the corner is in the array.
pub inline fn Slot.position(self) -> u32 { @third }

// This leads to the note before it on its list (see taken.stet).
pub inline fn Slot.link(self) -> edit i32 { @first }

// Each note lends one place to the ring that snowball.stet keeps. It holds any corner's number.
pub inline fn Slot.ring_entry(self) -> edit i32 { @second }

// What circle.stet deals in place of a point as it sorts.
pub type Card = Slot

pub inline fn Slot.card(point_at: i32, high_digit: u32) -> Card {
  Slot { first: point_at, second: 0, third: high_digit }
}

// Where its point is in the array.
pub inline fn Slot.point_at(self) -> i32 { @first }

// The high digit of that point's angle.
pub inline fn Slot.high_digit(self) -> u32 { @third }

// What's to happen at one position of the array, when homes.stet reorders it.
pub type Move = Slot

// Where the point that's at this position has to go. A card doesn't use this word, so homes can be
// written while cards are still being read. In a note it's the ring's entry, so a ring that has
// been lined up with its corners already gives their homes.
pub inline fn Slot.home(self) -> edit i32 { @second }

// Where the point is whose home is this position. It replaces a card's place or a note's link.
pub inline fn Slot.source(self) -> edit i32 { @first }
