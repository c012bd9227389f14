// Who plays, when, and which way the packs go.
import json { Json }

pub const seat_count = 4
pub const pack_size = 5
pub const turn_count = 20
pub const pack_count = 16

pub const year_buried = 1977
pub const year_opened = year_buried + 50

// The neighbors, in the order of their houses from left to right.
//
// `you` is the first seat, whoever is in it. Among friends that's just one of the people, and
// needn't be the one at the screen. Saves spell it "you", so that spelling has to stay.
//
// A label is what a seat is called if nobody has typed a name for it. Show `Seating.name_of`.
pub table Seat | label: Str {
  you          | "You"
  rosa         | "Rosa"
  otis         | "Otis"
  mei          | "Mei"
}

pub Seat is Json

// `stride` is how many houses to the right a pack moves, wrapping around, so 3 is one to the left.
pub table Season | label: Str | stride: Int {
  spring         | "Spring"   | 1
  summer         | "Summer"   | 3
  fall           | "Fall"     | 1
  winter         | "Winter"   | 3
}

// On each turn, all four neighbors pick at once. A season lasts until its four packs are empty.
pub type Turn = Int where 0 <= it < turn_count
pub type PackNumber = Int where 0 <= it < pack_count

pub fn season_of(turn: Turn) -> Season {
  claim (result == :spring) == (turn < 5)
  claim (result == :summer) == (5 <= turn < 10)
  claim (result == :fall) == (10 <= turn < 15)
  claim (result == :winter) == (15 <= turn)

  Season.all[turn / pack_size]
}

// Packs are numbered in the order they're opened: four in each season, from left to right.
pub fn pack_held(turn: Turn, seat: Seat) -> PackNumber {
  claim result / seat_count == turn / pack_size
  claim if turn % pack_size == 0 { result % seat_count == Int(seat) }

  houses_moved = turn % pack_size * season_of(turn).stride
  turn / pack_size * seat_count + (Int(seat) - houses_moved).floor_mod(seat_count)
}

// The neighbor who gets what `seat` leaves in a pack.
pub fn passes_to(seat: Seat, season: Season) -> Seat {
  // Packs go one house to the right in spring and fall, and one to the left in summer and winter.
  claim if season is :spring | :fall {
    Int(result) == (Int(seat) + 1) % 4
  } else {
    Int(seat) == (Int(result) + 1) % 4
  }

  Seat.all[(Int(seat) + season.stride) % seat_count]
}

pub proof fn nobody_shares_a_pack(turn: Turn, one: Seat, other: Seat) {
  claim (pack_held(turn, one) == pack_held(turn, other)) == (one == other)
}

pub proof fn packs_go_next_door(turn: Turn, seat: Seat) {
  require turn % pack_size < pack_size - 1
  claim pack_held(turn + 1, passes_to(seat, season_of(turn))) == pack_held(turn, seat)
}

test "packs go right in spring and left in summer, and your first comes back to you" {
  expect passes_to(:you, :spring) == :rosa and passes_to(:you, :summer) == :mei
  expect List.filled_by(10, turn => Int(pack_held(turn, :you))) == [0, 3, 2, 1, 0, 4, 5, 6, 7, 4]
}
