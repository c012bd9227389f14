// Everyone takes the first thing in their pack.
fn first_things(game: Game, fate: Fate) -> List<Choice> {
  Seat.all.map(seat => Choice { kind: game.hand(seat)[0], fate })
}

test "what you leave goes to Rosa in spring" {
  var game = Game(Deal(7))
  rest: List<Kind> = game.hand(:you)[1..]
  expect game.play(first_things(game, :buried))
  expect game.hand(:rosa) == rest
}

test "a turn is refused if anyone picks a thing that they aren't holding" {
  for seat in Seat.all {
    var game = Game(Deal(7))
    var choices = first_things(game, :enjoyed)
    choices[Int(seat)].kind = Kind.all.first_where(kind => not game.hand(seat).has(kind))
      else panic("five things can't be every kind")
    expect not game.play(choices)
    expect game == Game(Deal(7))
  }
}

test "twenty turns use up every thing, and there's no twenty-first" {
  var game = Game(Deal(7))
  for turn in 0..20 {
    expect not game.is_over()
    expect game.play(first_things(game, if turn < 5 { :buried } else { :enjoyed }))
  }

  expect game.is_over()
  expect Kind.all.sum(kind => game.count(kind, :buried)) == 20
  expect Kind.all.sum(kind => game.count(kind, :enjoyed)) == 60
  expect not game.play(List.filled(4, Choice { kind: :comic, fate: :enjoyed }))
}
