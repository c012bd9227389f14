// A game as it's saved: the deal's number and your own moves. Replaying those gives back the rest,
// so no saved text can make a game that breaks the rules.
import json { Json }

import ./calendar { Seat }
import ./deal { Deal, DealNumber }
import ./game { Choice, Dig, Game, goes_on_from, is_record_of }
import ./turns { play_turn, rival_choice }

pub type Move = pick(Choice) | dig(Seat)
pub Move is Json

// `is_replay` says that the deal had already been played when this game began.
pub data Diary { deal: DealNumber, moves: List<Move> = [], is_replay: Bool = false }
pub Diary is Json

// A move that the rules refuse has no effect.
pub fn Diary.replay(self) -> Game {
  claim never panics
  claim terminates
  claim result.deal == Deal(@deal)
  claim if @moves.is_empty() { result == Game(Deal(@deal)) }
  claim game_after(@deal, @moves) == result

  var game = Game(Deal(@deal))
  for done, move in @moves {
    invariant game_after(@deal, @moves[..done]) == game

    _ = make_move(edit game, move)
  }

  game
}

// Writes a move down, if the rules allow it.
pub fn Diary.add(edit self, move: Move) {
  spec before = (old self).replay()
  claim never panics
  claim terminates
  claim @deal == old @deal and @is_replay == old @is_replay
  claim @moves == if is_allowed(before, move) { old @moves + [move] } else { old @moves }
  claim if @replay() returns after { is_outcome(after, before, move) }

  var game = @replay()
  if make_move(edit game, move) { @moves.push(move) }
}

fn make_move(edit game: Game, move: Move) -> Bool {
  claim result == is_allowed(old game, move)
  claim is_outcome(game, old game, move)

  match move {
    :pick(choice) => play_turn(edit game, [choice, none, none, none])
    :dig(seat) => game.dig_up(:you, seat)
  }
}

pub spec fn is_allowed(game: Game, move: Move) -> Bool {
  match move {
    :pick(choice) => game.hand(:you).has(choice.kind)
    :dig(seat) => game.can_dig(:you, seat)
  }
}

// What one move of yours does to a game. A pick plays one turn, and a dig only records the dig.
spec fn is_outcome(after: Game, before: Game, move: Move) -> Bool {
  opaque

  if not is_allowed(before, move) { return after == before }
  goes_on_from(after, before) and match move {
    :pick(yours) => after.turns_played == before.turns_played + 1
      and after.digs == before.digs
      and every seat: Seat {
        choice = if seat == :you { yours } else { rival_choice(before, seat) }
        is_record_of(after.picks[before.picks.size + Int(seat)], choice, before.hand(seat))
      }
    :dig(seat) => after.dig_by(:you) == Dig { seat, turn: before.turns_played }
      and after.picks == before.picks
      and after.packs == before.packs
  }
}

// This holds for any saved moves, and not just for those that `add` wrote down.
pub proof fn each_move_is_replayed(shorter: Diary, move: Move, longer: Diary) {
  require longer.deal == shorter.deal and longer.moves == shorter.moves + [move]
  claim if shorter.replay() returns before and longer.replay() returns after {
    is_outcome(after, before, move)
  }
}

// No later moves change a pick that you've already seen, or win your dig back.
pub proof fn the_past_never_changes(earlier: Diary, later: Diary) {
  require later.deal == earlier.deal and later.moves.starts_with(earlier.moves)
  claim if earlier.replay() returns before and later.replay() returns after {
    goes_on_from(after, before)
  }

  more_moves_go_on(later.deal, later.moves, earlier.moves.size)
}

proof fn more_moves_go_on(deal: DealNumber, moves: [Move], done: Int) {
  require 0 <= done <= moves.size
  claim if game_after(deal, moves) is some(after) {
    game_after(deal, moves[..done]) is some(before) and goes_on_from(after, before)
  }

  if done < moves.size { more_moves_go_on(deal, moves[..moves.size - 1], done) }
}

// These three say what a replay gives in terms of a shorter one. None is for a call that panics.
spec fn game_after(deal: DealNumber, moves: [Move]) -> Game? {
  last = moves.last() else return new_game(deal)
  with_move(try game_after(deal, moves[..moves.size - 1]), last)
}

fn new_game(deal: DealNumber) -> Game? { Game(Deal(deal)) }

fn with_move(game: Game, move: Move) -> Game? {
  claim result is some(after) and is_outcome(after, game, move)

  var next = copy game
  _ = make_move(edit next, move)
  next
}

test "any moves at all can be replayed, and only those that count are written down" (diary: Diary) {
  var tidy = Diary { deal: diary.deal }
  for move in diary.moves { tidy.add(move) }

  game = diary.replay()
  expect tidy.replay() == game
  expect tidy.moves.size == game.turns_played + Int(game.dig_by(:you) is not none)
}
