import ./sight { SeenPick }

// Mei holds just a lunch box, after the others have enjoyed six in public and she has buried `own`.
fn mei_with_a_lunch_box(own: Int) -> Sight {
  var picks = List<SeenPick>()
  for turn in 0..6 {
    picks.push(SeenPick { turn, seat: :rosa, fate: :enjoyed, kind: Kind.lunch_box, pack: none })
  }

  for turn in 0..own {
    picks.push(SeenPick { turn, seat: :mei, fate: :buried, kind: Kind.lunch_box, pack: none })
  }

  Sight { seat: :mei, turn: 14, hand: [:lunch_box], craze: :comic, picks }
}

test "a rival buries what everyone else has used up" {
  // Two more copies are open, so the price is $400, $175 or $100, with odds of 64, 32 and 4 in 100.
  expect gain_from_burying(mei_with_a_lunch_box(0), :lunch_box).round() == 316.0
  expect choose(mei_with_a_lunch_box(0)).fate == :buried
}

test "a rival won't spoil the price of their own survivor" {
  expect gain_from_burying(mei_with_a_lunch_box(1), :lunch_box) < 0.0
  expect choose(mei_with_a_lunch_box(1)).fate == :enjoyed
}

test "a secret burial that might be the same kind lowers a rival's estimate" {
  var sight = mei_with_a_lunch_box(0)
  sight.picks.push(SeenPick { turn: 6, seat: :otis, fate: :buried, kind: none, pack: none })
  expect gain_from_burying(sight, :lunch_box)
    < gain_from_burying(mei_with_a_lunch_box(0), :lunch_box)
}
