import ./calendar { Seat }
import ./deal { DealNumber }
import ./game { Choice }
import ./helpers { Whim, positions }
import ./scores { earnings, points, total }

// Plays the game again with the same picks, except that the owner enjoys each copy of the burial's
// kind from turn `from` on. This returns the owner's total.
fn total_if_enjoyed(game: Game, burial: Pick, from: Int) -> Int {
  var again = Game(game.deal)
  for turn in game.picks.chunks(4) {
    expect again.play(turn.map(pick => {
      is_changed = pick.seat == burial.seat and pick.kind == burial.kind and pick.turn >= from
      Choice { kind: pick.kind, fate: if is_changed { :enjoyed } else { pick.fate } }
    }))
  }

  total(again, burial.seat)
}

test "a gain is what playing the game again without that burial would lose, and the gains add up" (
  number: DealNumber,
  whims: List<Whim>,
  seat: Seat,
) {
  game = positions(number, whims, 20)[20]
  burials = game.picks.filter(pick => pick.seat == seat and pick.fate == :buried)
  for burial in burials {
    expect gain_from(game, burial).points()
      == total_if_enjoyed(game, burial, burial.turn + 1)
        - total_if_enjoyed(game, burial, burial.turn)
  }

  passed_up = burials.sum(burial => earnings(game, Pick { ..burial, fate: :enjoyed }))
  expect burials.sum(burial => gain_from(game, burial).points())
    == points(game, seat, :buried) - passed_up
}
