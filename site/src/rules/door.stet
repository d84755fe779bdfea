// The households along the street, and the figure that each asks for.

pub type Move = stamp | spin

// `x` is in meters along the street. A figure is `asked` of one move.
pub table Door | x: F32 | asked: Int | move: Move {
  first        | 5      | 8          | :stamp
  second       | 11     | 3          | :spin
  third        | 17     | 12         | :stamp
  fourth       | 23     | 4          | :spin
  fifth        | 29     | 6          | :spin
}

// A doorstep is the street's whole width, for this many meters either side of its door.
pub const doorstep_reach: F32 = 1

// The door whose doorstep a place is on.
pub fn at(x: F32) -> Door? {
  claim every door: Door { (result == door) == (door.x - 1 <= x <= door.x + 1) }

  Door.all.first_where(door => door.x - doorstep_reach <= x <= door.x + doorstep_reach)
}

expect [F32(3.99), 4, 6, 6.01, 10, 18, 22, 30, 32].map(at)
  == [none, :first, :first, none, :second, :third, :fourth, :fifth, none]
