// A game as it's saved: the deal's number and your own moves. Replaying those gives back the rest,
// so no saved text can make a game that breaks the rules.
import json { Json }

import ./calendar { Seat }
import ./deal { Deal, DealNumber }
import ./game { Choice, Game }
import ./turns { play_turn }

pub type Move = pick(Choice) | dig(Seat)
pub Move is Json

pub data Diary { deal: DealNumber, moves: List<Move> = [] }
pub Diary is Json

// A move that the rules refuse has no effect.
pub fn Diary.replay(self) -> Game {
  var game = Game(Deal(@deal))
  for move in @moves { _ = make_move(edit game, move) }
  game
}

// Writes a move down, if the rules allow it.
pub fn Diary.add(edit self, move: Move) {
  var game = @replay()
  if make_move(edit game, move) { @moves.push(move) }
}

fn make_move(edit game: Game, move: Move) -> Bool {
  match move {
    :pick(choice) => play_turn(edit game, choice)
    :dig(seat) => game.dig_up(seat)
  }
}

test "any moves at all can be replayed, and only those that count are written down" (diary: Diary) {
  var tidy = Diary { deal: diary.deal }
  for move in diary.moves { tidy.add(move) }

  game = diary.replay()
  expect tidy.replay() == game
  expect tidy.moves.size == game.turns_played + Int(game.dig is not none)
}
