import ./calendar { Seat }
import ./deal { Deal, DealNumber }
import ./game { Choice, Game }
import ./helpers { Whim, positions }
import ./scores { earnings }
import ./secrets { sight_of }

type DigTurn = Int where 0 <= it <= 20

test "the notes never say anything that's false" (
  number: DealNumber,
  whims: List<Whim>,
  dig_turn: DigTurn,
  seat: Seat,
) {
  for game in positions(number, whims, dig_turn) {
    sight = sight_of(game, seat)
    for kind in Kind.all {
      note = note_on(sight, kind)
      own = game.picks.count(
        pick => pick.kind == kind and pick.fate == :buried and pick.seat == seat
      )
      expect note.enjoyed == game.count(kind, :enjoyed) and note.own == own
      expect 0 <= note.elsewhere <= game.count(kind, :buried) - own
    }
  }
}

test "the pools hold exactly what's out of sight" (
  number: DealNumber,
  whims: List<Whim>,
  dig_turn: DigTurn,
  seat: Seat,
) {
  for game in positions(number, whims, dig_turn) {
    sight = sight_of(game, seat)
    pools = pools_of(sight)
    in_other_packs = game.packs.sum(pack => pack.size) - sight.hand.size
    expect pools.all(pool => 0 <= pool.buried <= pool.things.size)
    expect pools.sum(pool => pool.things.size - pool.buried) == in_other_packs
  }
}

test "by the end of the year, every burial has been worked out" (
  number: DealNumber,
  whims: List<Whim>,
) {
  game = positions(number, whims, 20)[20]
  for kind in Kind.all {
    expect note_on(sight_of(game, :you), kind).buried() == game.count(kind, :buried)
  }
}

test "what you bury always sells within the range that you were shown" (
  number: DealNumber,
  whims: List<Whim>,
  dig_turn: DigTurn,
  seat: Seat,
) {
  games = positions(number, whims, dig_turn)
  for pick in games[20].picks.filter(pick => pick.seat == seat and pick.fate == :buried) {
    note = note_on(sight_of(games[pick.turn], seat), pick.kind)
    lowest = price_with(pick.kind, note.most_survivors())
    highest = price_with(pick.kind, note.fewest_survivors())
    expect lowest <= earnings(games[20], pick) <= highest
  }
}

test "when your pack comes back, what has gone and wasn't enjoyed is noted as buried" {
  var game = Game(Deal(7))
  first_pack: List<Kind> = game.hand(:you)
  for turn in 0..4 {
    expect Kind.all.all(kind => note_on(sight_of(game, :you), kind).elsewhere == 0)

    // Otis has your first pack on the third turn, and its third thing is on top by then.
    expect game.play(Seat.all.map(seat => Choice {
      kind: game.hand(seat)[0],
      fate: if seat == :otis and turn == 2 { :buried } else { :enjoyed },
    }))
  }

  for kind in Kind.all {
    expect note_on(sight_of(game, :you), kind).elsewhere == Int(kind == first_pack[2])
  }
}

test "the best price counts the copy that you'd be burying" {
  note = Note { kind: :lunch_box, enjoyed: 3, own: 1, elsewhere: 1 }
  expect (note.unknown(), note.fewest_survivors(), note.most_survivors()) == (4, 3, 6)
  expect (note.lowest_price(), note.highest_price()) == (25, 100)
  expect note.best_price() == 100
  expect Note { ..note, enjoyed: 7 }.best_price() is none
}
