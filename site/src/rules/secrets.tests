import ./deal { Deal }
import ./game { Choice }
import ./things { Kind }

// Everyone buries the first thing in their pack. This returns what Otis buried.
fn all_bury(edit game: Game) -> Kind {
  choices = Seat.all.map(seat => Choice { kind: game.hand(seat)[0], fate: :buried })
  expect game.play(choices)
  choices[Int(Seat.otis)].kind
}

test "a burial is a secret from everyone else" {
  var game = Game(Deal(7))
  kind = all_bury(edit game)
  expect sight_of(game, :otis).capsule(:otis) == [some(kind)]
  expect sight_of(game, :you).capsule(:otis) == [none]
  expect sight_of(game, :rosa).capsule(:otis) == [none]
}

test "a dig shows you one capsule as it was then, and shows the rivals nothing" {
  var game = Game(Deal(7))
  kind = all_bury(edit game)
  expect game.dig_up(:you, :otis)
  _ = all_bury(edit game)
  expect sight_of(game, :you).capsule(:otis) == [some(kind), none]
  expect sight_of(game, :you).capsule(:mei) == [none, none]
  expect sight_of(game, :rosa).capsule(:otis) == [none, none]
}

test "there's one dig, and it can't be wasted on an empty capsule or your own" {
  var game = Game(Deal(7))
  expect not game.dig_up(:you, :otis)
  _ = all_bury(edit game)
  expect not game.dig_up(:you, :you)
  expect game.dig_up(:you, :otis)
  expect not game.dig_up(:you, :mei) and not game.dig_up(:you, :otis)
}

test "each neighbor has a dig of their own, which shows nobody else anything" {
  var game = Game(Deal(7))
  kind = all_bury(edit game)
  before = sight_of(game, :you)
  expect game.dig_up(:rosa, :otis) and game.dig_up(:mei, :you)
  expect sight_of(game, :rosa).capsule(:otis) == [some(kind)]
  expect sight_of(game, :mei).capsule(:otis) == [none] and sight_of(game, :you) == before
  expect not game.dig_up(:rosa, :mei) and not game.dig_up(:otis, :otis)
  expect game.dig_up(:you, :otis)
}
