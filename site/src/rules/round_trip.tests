import ./deal { Deal, DealNumber }
import ./game { Choice, Game, Pick }
import ./helpers { Whim, positions }
import ./secrets { sight_of }

type DigTurn = Int where 0 <= it <= 20

// Plays four turns of deal 7. The pack that `opener` opens loses these things to the other three,
// and every other pick is of the first thing in a pack, which is enjoyed.
fn after_it_went_round(opener: Seat, choices: [Choice]) -> Game {
  var game = Game(Deal(7))
  for turn in 0..4 {
    expect game.play(Seat.all.map(seat => {
      if turn > 0 and Int(seat) == (Int(opener) + turn) % 4 { return choices[turn - 1] }
      Choice { kind: game.hand(seat)[0], fate: :enjoyed }
    }))
  }

  game
}

fn burying(kinds: [Kind]) -> List<Choice> { kinds.map(kind => Choice { kind, fate: :buried }) }

fn things_named(game: Game, viewer: Seat) -> List<List<Kind>> {
  round_trip(sight_of(game, viewer)).map(stop => stop.things)
}

test "two different burials aren't told apart, until you dig up either" {
  enjoyed = [Choice { kind: :yo_yo, fate: :enjoyed }]
  var game = after_it_went_round(:you, burying([:soda, :ticket_stub]) + enjoyed)
  swapped = after_it_went_round(:you, burying([:ticket_stub, :soda]) + enjoyed)
  expect things_named(game, :you) == [[:ticket_stub, :soda], [:ticket_stub, :soda], [:yo_yo]]
  expect round_trip(sight_of(game, :you)) == round_trip(sight_of(swapped, :you))

  // Someone else's dig tells you nothing.
  expect game.dig_up(:mei, :rosa) and things_named(game, :you) == things_named(swapped, :you)
  expect game.dig_up(:you, each(Seat.rosa, Seat.otis))
  expect things_named(game, :you) == [[:soda], [:ticket_stub], [:yo_yo]]
}

test "a dig settles one of three different burials, and leaves the other two" {
  var game = after_it_went_round(:you, burying([:yo_yo, :soda, :ticket_stub]))
  expect things_named(game, :you) == List.filled(3, [:ticket_stub, :soda, :yo_yo])
  expect game.dig_up(:you, :otis)
  expect things_named(game, :you) == [[:ticket_stub, :yo_yo], [:soda], [:ticket_stub, :yo_yo]]
}

test "two burials of one kind are both named, and with a third kind each copy is listed" {
  enjoyed = [Choice { kind: :comic, fate: :enjoyed }]
  expect things_named(after_it_went_round(:mei, burying([:teddy, :teddy]) + enjoyed), :mei)
    == [[:teddy], [:teddy], [:comic]]
  expect things_named(after_it_went_round(:mei, burying([:teddy, :comic, :teddy])), :mei)
    == List.filled(3, [:comic, :teddy, :teddy])
}

// Follows the pack by the houses that it goes through, and not by its number.
fn picks_from_first_pack(game: Game, viewer: Seat) -> List<Pick> {
  way = if game.turns_played is 4 | 14 { 1 } else { -1 }
  [1, 2, 3].map(
    step => game.picks[(game.turns_played - 4 + step) * 4 + (Int(viewer) + way * step + 4) % 4]
  )
}

test "each stop names what was taken where that can be told, and else all the secrets" (
  number: DealNumber,
  whims: List<Whim>,
  dig_turn: DigTurn,
  viewer: Seat,
) {
  for game in positions(number, whims, dig_turn) {
    stops = round_trip(sight_of(game, viewer))
    if game.turns_played is not 4 | 9 | 14 | 19 {
      expect stops.is_empty()
      continue
    }

    gone = picks_from_first_pack(game, viewer)
    dig = game.dig_by(viewer)
    hidden = gone.filter(
      pick => pick.fate == :buried
        and not (dig is some(made) and made.seat == pick.seat and pick.turn < made.turn)
    )
    kinds = hidden.map(pick => pick.kind).sorted_by(kind => Int(kind))
    expect stops == gone.map(pick => Stop {
      seat: pick.seat,
      fate: pick.fate,
      things: if hidden.has(pick) and Set.of(kinds).size > 1 { kinds } else { [pick.kind] },
    })
  }
}
