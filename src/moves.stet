// What a step may do to a grid, which is settled in stages.
// - A choice is one of the rows on the step's menu, and goes by its number there.
// - An option is a choice, and whether it's to hold answers. The sieve finds the good options.
// - A way says which of the band's rows hold answers: neither, its own, the twin or both.
// - A move is a choice and a way. The judge tries each way that suits an option.
//
// Options and moves are packed into numbers, which keep the menu's order. Only this module knows
// how.
import ./lanes { Zero }

// Bit 0 is for the band's own row, and bit 1 for its twin.
pub type Way = distinct u32 where it < 4

pub const way_count = 4

pub const in_neither: Way = 0b00
pub const in_own: Way = 0b01
pub const in_twin: Way = 0b10
pub const in_both: Way = 0b11

pub inline fn Way.has_own(self) -> Bool { self & in_own != 0 }

pub inline fn Way.has_twin(self) -> Bool { self & in_twin != 0 }

pub inline fn Way.row_count(self) -> u32 { u32(u32(self).count_ones()) }

// The lowest bit is set if it's to hold answers, and the choice is above that.
pub type Option = distinct u32

pub inline fn option_of(choice: Size, is_themed: Bool) -> Option {
  Option(2 * choice + Int(is_themed))
}

pub inline fn Option.choice(self) -> u32 { u32(self) >> 1 }

pub inline fn Option.is_themed(self) -> Bool { u32(self) & 1 == 1 }

// A menu with this many choices has no option as high as this.
pub fn option_count(choices: Size) -> Size { 2 * choices }

// The way is in the lowest two bits, and the choice is above those.
pub type Move = distinct u32

pub Move is Zero {
  inline fn zero() -> Move { 0 }
}

pub inline fn move_of(choice: u32, way: Way) -> Move { Move(way_count * choice + u32(way)) }

pub inline fn Move.choice(self) -> u32 { u32(self) >> 2 }

pub inline fn Move.way(self) -> Way { Way(u32(self) & 3) }

// A menu with this many choices has no move as high as this.
pub fn move_count(choices: Size) -> Size { way_count * choices }
