import ./deal { DealNumber }
import ./helpers { Whim, choice_for }
import ./scores { total }
import ./secrets { sight_of }
import ./things { Fate, Kind }

// The chooser takes the first thing in their pack. This returns who that was.
fn take_first(edit draft: Draft, fate: Fate) -> Seat {
  seat = draft.chooser() else panic("the year is over")
  expect draft.choose(Choice { kind: draft.game.hand(seat)[0], fate })
  seat
}

test "people choose from left to right and then back, and the computer's seats are skipped" {
  people: List<Seat> = each([:you], [:you, :otis], [:you, :rosa, :mei], [:you, :rosa, :otis, :mei])
  var draft = Draft(Deal(7), people)
  for _ in 0..10 {
    for seat in people + people.reversed() { expect take_first(edit draft, :enjoyed) == seat }
  }

  expect draft.game.is_over() and draft.chooser() is none
  expect not draft.choose(Choice { kind: :robot, fate: :enjoyed }) and not draft.dig_up(:mei)
}

test "a choice is from the chooser's own pack, and waits for the last person's" {
  var draft = Draft(Deal(7), [:you, :otis])
  expect not draft.choose(Choice { kind: :comic, fate: :buried }) and not draft.has_begun()
  _ = take_first(edit draft, :enjoyed)
  expect draft.has_begun() and draft.game == Game(Deal(7))

  // The robot was in the first seat's pack, and the comic is in Otis's.
  expect not draft.choose(Choice { kind: :robot, fate: :buried })
  expect draft.choose(Choice { kind: :comic, fate: :buried })
  expect draft.game.picks.map(pick => pick.kind) == [:robot, :ball_card, :comic, :comic]
}

test "a dig is the chooser's, and finds only burials from finished picks" {
  var draft = Draft(Deal(7), [:you, :otis])
  _ = take_first(edit draft, :buried)
  expect not draft.dig_up(:you)
  _ = take_first(edit draft, :buried)
  _ = take_first(edit draft, :buried)
  expect not draft.dig_up(:you) and draft.dig_up(:otis) and not draft.dig_up(:mei)
  _ = take_first(edit draft, :buried)
  expect sight_of(draft.game, :you).capsule(:otis) == [some(Kind.ball_card), none]
  expect draft.game.dig_by(:otis) is none
}

test "people who choose as the computer did get the same game, whenever they dig" (
  number: DealNumber,
  whims: [Whim; 20],
  is_person: [Bool; 3],
  dig_turn: u8,
) {
  var alone = Draft(Deal(number), [:you])
  for whim in whims { expect alone.choose(choice_for(alone.game, :you, whim)) }

  var friends =
    Draft(Deal(number), Seat.all.filter(seat => seat == :you or is_person[Int(seat) - 1]))
  while friends.chooser() is some(seat) {
    turn = friends.game.turns_played
    if turn >= Int(dig_turn) % 20 { _ = friends.dig_up(Seat.all[turn % 4]) }
    pick = alone.game.picks[turn * 4 + Int(seat)]
    expect friends.choose(Choice { kind: pick.kind, fate: pick.fate })
  }

  expect friends.game.picks == alone.game.picks
  expect Seat.all.all(seat => total(friends.game, seat) == total(alone.game, seat))
}
