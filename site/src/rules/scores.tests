import ./deal { DealNumber }
import ./helpers { Whim, positions }

test "totals match a plain tally" (number: DealNumber, whims: List<Whim>) {
  game = positions(number, whims, 20)[20]
  var enjoyed = [0; 12], buried = [0; 12], totals = [0; 4]
  for pick in game.picks {
    if pick.fate == :enjoyed { enjoyed[Int(pick.kind)] += 1 } else { buried[Int(pick.kind)] += 1 }
  }

  for i, pick in game.picks {
    bonus = if game.deal.craze(season_of(i / 4)) == pick.kind { 50 } else { 0 }
    totals[i % 4] += match pick.fate {
      :enjoyed => pick.kind.joy + bonus
      :buried => 50 * enjoyed[Int(pick.kind)] / buried[Int(pick.kind)]
    }
  }

  expect Seat.all.map(seat => total(game, seat)) == totals
}

test "equal totals share the win" {
  game = positions(7, [], 20)[0]
  expect winners(game) == Seat.all
}
