// A game as it's saved: the deal's number, the seats and the people's moves. Replaying those gives
// back the rest, so no saved text can make a game that breaks the rules.
import json { Json }

import ./calendar { Seat }
import ./deal { Deal, DealNumber }
import ./draft { Draft, has_chosen, has_dug }
import ./game { Choice, Game, goes_on_from }
import ./seating { Seating }

// A move is made by the person whose turn it is.
pub type Move = pick(Choice) | dig(Seat)
pub Move is Json

// `is_replay` says that the deal had already been played when this game began.
pub data Diary {
  deal: DealNumber,
  moves: List<Move> = [],
  is_replay: Bool = false,
  seating: Seating = :for_one,
}

pub Diary is Json

// Why a game doesn't count toward the best total. A replay with friends is given the first reason.
pub type Uncounted = with_friends | replay

pub fn Diary.why_uncounted(self) -> Uncounted? {
  if @seating.has_friends() { return :with_friends }
  if @is_replay { :replay } else { none }
}

pub fn Diary.counts_toward_best(self) -> Bool { @why_uncounted() is none }

// A move that the rules refuse has no effect.
pub fn Diary.replay(self) -> Draft {
  claim never panics
  claim terminates
  claim result.game.deal == Deal(@deal) and result.people == @seating.people()
  claim if @moves.is_empty() { result.game == Game(Deal(@deal)) and not result.has_begun() }
  claim draft_after(@deal, @seating, @moves) == result

  var draft = Draft(Deal(@deal), @seating.people())
  for done, move in @moves {
    invariant draft_after(@deal, @seating, @moves[..done]) == draft

    _ = make_move(edit draft, move)
  }

  draft
}

// Writes a move down, if the rules allow it.
pub fn Diary.add(edit self, move: Move) {
  spec before = (old self).replay()
  claim never panics
  claim terminates
  claim @deal == old @deal and @is_replay == old @is_replay and @seating == old @seating
  claim @moves == if is_allowed(before, move) { old @moves + [move] } else { old @moves }
  claim if @replay() returns after { is_outcome(after, before, move) }

  var draft = @replay()
  if make_move(edit draft, move) { @moves.push(move) }
}

fn make_move(edit draft: Draft, move: Move) -> Bool {
  claim result == is_allowed(old draft, move)
  claim is_outcome(draft, old draft, move)

  match move {
    :pick(choice) => draft.choose(choice)
    :dig(seat) => draft.dig_up(seat)
  }
}

pub spec fn is_allowed(draft: Draft, move: Move) -> Bool {
  match move {
    :pick(choice) => draft.can_choose(choice)
    :dig(seat) => draft.can_dig(seat)
  }
}

// What one move does to a game.
spec fn is_outcome(after: Draft, before: Draft, move: Move) -> Bool {
  opaque

  if not is_allowed(before, move) { return after == before }
  match move {
    :pick(choice) => has_chosen(after, before, choice)
    :dig(seat) => has_dug(after, before, seat)
  }
}

// This holds for any saved moves, and not just for those that `add` wrote down.
pub proof fn each_move_is_replayed(shorter: Diary, move: Move, longer: Diary) {
  require longer.deal == shorter.deal and longer.seating == shorter.seating
  require longer.moves == shorter.moves + [move]
  claim if shorter.replay() returns before and longer.replay() returns after {
    is_outcome(after, before, move)
  }
}

// No later moves change a pick, or a choice that's waiting for the others, or win a dig back.
pub proof fn the_past_never_changes(earlier: Diary, later: Diary) {
  require later.deal == earlier.deal and later.seating == earlier.seating
  require later.moves.starts_with(earlier.moves)
  claim if earlier.replay() returns before and later.replay() returns after {
    takes_nothing_back(after, before)
  }

  more_moves_go_on(later.deal, later.seating, later.moves, earlier.moves.size)
}

spec fn takes_nothing_back(after: Draft, before: Draft) -> Bool {
  goes_on_from(after.game, before.game) and every seat: Seat {
    if before.choices[Int(seat)] is some(choice) {
      if after.game.turns_played == before.game.turns_played {
        after.choices[Int(seat)] == choice
      } else {
        pick = after.game.picks[before.game.picks.size + Int(seat)]
        pick.kind == choice.kind and pick.fate == choice.fate
      }
    }
  }
}

proof fn more_moves_go_on(deal: DealNumber, seating: Seating, moves: [Move], done: Int) {
  require 0 <= done <= moves.size
  claim if draft_after(deal, seating, moves) is some(after) {
    draft_after(deal, seating, moves[..done]) is some(before) and takes_nothing_back(after, before)
  }

  if done < moves.size {
    more_moves_go_on(deal, seating, moves[..moves.size - 1], done)
  }
}

// These three say what a replay gives in terms of a shorter one. None is for a call that panics.
spec fn draft_after(deal: DealNumber, seating: Seating, moves: [Move]) -> Draft? {
  last = moves.last() else return new_draft(deal, seating)
  with_move(try draft_after(deal, seating, moves[..moves.size - 1]), last)
}

fn new_draft(deal: DealNumber, seating: Seating) -> Draft? { Draft(Deal(deal), seating.people()) }

fn with_move(draft: Draft, move: Move) -> Draft? {
  claim result is some(after) and is_outcome(after, draft, move)

  var next = copy draft
  _ = make_move(edit next, move)
  next
}
