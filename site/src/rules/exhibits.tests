import ./deal { DealNumber }
import ./helpers { Whim, positions }
import ./scores { points }

test "the cases pay each neighbor just what their capsule scores" (
  number: DealNumber,
  whims: List<Whim>,
  seat: Seat,
) {
  game = positions(number, whims, 20)[20]
  expect paid_to(seat, exhibits(game)) == points(game, seat, :buried)
}
