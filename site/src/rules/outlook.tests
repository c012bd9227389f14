import ./deal { Deal }
import ./game { Choice }

// Everyone buries the first thing in their pack, except that Otis takes the one at `position`.
fn after_otis_buries(position: Int) -> Game {
  var game = Game(Deal(7))
  expect game.play(Seat.all.map(seat => Choice {
    kind: game.hand(seat)[if seat == :otis { position } else { 0 }],
    fate: :buried,
  }))

  game
}

test "two games that differ in a secret have the same outlook, until you dig that secret up" {
  var one = after_otis_buries(0), other = after_otis_buries(1)
  expect one.picks != other.picks and outlook_of(one) == outlook_of(other)

  seat = each(Seat.rosa, Seat.otis)
  expect one.dig_up(:you, seat) and other.dig_up(:you, seat)
  expect (outlook_of(one) == outlook_of(other)) == (seat == :rosa)
}
