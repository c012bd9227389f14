import ./scores { total }
import ./things { Fate }

// A save has only your moves, so a change to the things, the shuffle or the rivals rewrites games
// that are under way. These sums were recorded from the game as people have it, and not worked out.
// They mustn't change, since a saved game is finished under the rules that it began with.
test "sixty saved games still end as they did" {
  set_time_limit(120s)
  var sums = List.filled(Seat.all.size, 0)
  for deal in 1..=60 {
    var game = Game(Deal(deal))
    for turn in 0..20 {
      fate: Fate = if (deal + turn) % 3 == 0 { :buried } else { :enjoyed }
      expect make_move(edit game, :pick(Choice { kind: game.hand(:you)[0], fate }))
    }

    for seat in Seat.all { sums[Int(seat)] += total(game, seat) }
  }

  expect sums == [106_525, 136_714, 138_692, 143_853]
}
