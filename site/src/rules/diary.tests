import json

import ./scores { total }
import ./seating { seating_for }
import ./things { Fate }

// A save has the deal's number, the seats and the people's moves, and the rest is replayed. So a
// change to the things, the shuffle or the rivals rewrites games that are under way. These sums
// were recorded from the game as people have it, and not worked out. They mustn't change, since a
// saved game is finished under the rules that it began with.
test "sixty saved games still end as they did" {
  set_time_limit(120s)
  var sums = List.filled(Seat.all.size, 0)
  for deal in 1..=60 {
    var draft = Draft(Deal(deal), [:you])
    for turn in 0..20 {
      fate: Fate = if (deal + turn) % 3 == 0 { :buried } else { :enjoyed }
      expect make_move(edit draft, :pick(Choice { kind: draft.game.hand(:you)[0], fate }))
    }

    for seat in Seat.all { sums[Int(seat)] += total(draft.game, seat) }
  }

  expect sums == [106_525, 136_714, 138_692, 143_853]
}

test "any moves at all can be replayed, and only those that count are written down" (
  deal: DealNumber,
  moves: List<Move>,
  is_person: [Bool; 3],
) {
  names = Seat.all.map(seat => if seat == :you or is_person[Int(seat) - 1] {
    some("{seat.name}")
  } else {
    none
  })

  diary = Diary { deal, moves, seating: seating_for(names) }
  var tidy = Diary { ..diary, moves: [] }
  for move in moves { tidy.add(move) }

  draft = diary.replay()
  expect tidy.replay() == draft
  expect tidy.moves.size
    == draft.game.turns_played * draft.people.size
      + draft.choices.count(choice => choice is not none)
      + draft.game.digs.count(dig => dig is not none)
}

test "a save spells the first seat “you”" { expect json.encode(Move.dig(:you)) == `{"dig":"you"}` }
