// What the browser keeps, and every way in which a press can change it.
import json { Json }

import ./deal { DealNumber }
import ./diary { Diary, Move, is_allowed }
import ./seating { Seating }

// Other files can't write these fields, so each change goes through `carry_out`.
pub type Saved {
  pub readonly diary: Diary? = none,
  pub readonly is_museum_open: Bool = false,
  pub readonly best_total: Int = 0,
  pub readonly played_deals: List<DealNumber> = [],
  // The game couldn't be read. This is saved too, since a stale tab may write over the damage.
  pub readonly is_game_lost: Bool = false,
}

pub Saved is Json

pub fn Saved.new() -> Saved { Saved {} }

// This never gives none, which the browser's slot would show as a first visit.
pub fn read_save(text: Str) -> Saved? {
  // A save that's sound as a whole is read just as it stands.
  claim if json.try_decode<Saved>(text) is some(whole) { result == whole }

  json.try_decode<Saved>(text) else salvage(text)
}

// Each of these reads one field of a Saved, and skips the rest.
data GamePart is Json { diary: Diary? = none }
data MuseumPart is Json { is_museum_open: Bool = false }
data BestPart is Json { best_total: Int = 0 }
data PlayedPart is Json { played_deals: List<DealNumber> = [] }
data LossPart is Json { is_game_lost: Bool = false }

// Keeps each field of a damaged save that can be read, and starts the others afresh.
fn salvage(text: Str) -> Saved {
  game = json.try_decode<GamePart>(text)
  Saved {
    diary: game?.diary,
    is_museum_open: json.try_decode<MuseumPart>(text)?.is_museum_open else false,
    best_total: json.try_decode<BestPart>(text)?.best_total else 0,
    played_deals: json.try_decode<PlayedPart>(text)?.played_deals else [],
    is_game_lost: game is none or (json.try_decode<LossPart>(text)?.is_game_lost else false),
  }
}

// The mark alone isn't enough, since a save may have it on a game that's unfinished.
pub fn Saved.is_in_museum(self) -> Bool {
  @is_museum_open and @diary is some(diary) and diary.replay().game.is_over()
}

pub type Request = start(DealNumber, Seating) | make(Move) | open_museum(total: Int)

// `on_screen` is the game that the tab was showing, which another tab may have played on from, or
// replaced. Returns whether the request was carried out.
pub fn Saved.carry_out(edit self, request: Request, on_screen: Diary?) -> Bool {
  // No press erases, plays or ends a game that the player wasn't looking at.
  claim old @diary == on_screen or (@diary == old @diary and @is_museum_open == old @is_museum_open)
  claim result == (old @diary == on_screen)
  claim if result { is_done(request, self, old self) }

  // Whatever the save held, the only way into a game's museum is the press that counts its total.
  claim if @is_in_museum() {
    @diary == old @diary and (request is :open_museum(_) or (old self).is_in_museum())
  }

  // The game on your screen counts toward your best total in either case, unless it's a replay
  // or a game with friends.
  claim @best_total == match request {
    :open_museum(total)
      if on_screen?.is_replay == false and on_screen?.seating == Seating.for_one =>
        max(old @best_total, total)
    else => old @best_total
  }

  claim @best_total >= old @best_total

  // On a deal that you've played, the only game that counts is one that was already under way.
  claim if @diary is some(now) and not now.is_replay and has_played(old self, now.deal) {
    old @diary is some(earlier)
      and not earlier.is_replay
      and earlier.deal == now.deal
      and now.moves.starts_with(earlier.moves)
  }

  // A deal becomes played by anyone's choice in it and in no other way, and it's never forgotten.
  claim every deal: DealNumber {
    has_played(self, deal) == (has_played(old self, deal) or has_choice_in(@diary, deal))
  }

  // The list has it from that choice on, so that it outlasts any damage to the game.
  claim @played_deals.starts_with(old @played_deals)
  claim if result and request is :make(_) and @diary is some(now) and has_choice_in(now, now.deal) {
    @played_deals.has(now.deal)
  }

  // A lost game is reported until a new one begins.
  claim @is_game_lost == (old @is_game_lost and not (result and request is :start(_, _)))

  if request is :open_museum(total) and on_screen is some(game) and game.counts_toward_best() {
    @best_total = max(@best_total, total)
  }

  if @diary != on_screen { return false }
  match request {
    :start(deal, seating) => {
      @remember_deal()
      @diary = Diary { deal, is_replay: @played_deals.has(deal), seating }
      @is_museum_open = false
      @is_game_lost = false
    }
    :make(move) => {
      // A mark that came too early is dropped, or the last pick would skip the ending.
      @is_museum_open = @is_in_museum()
      if edit @diary is some(diary) { diary.add(move) }
      @remember_deal()
    }
    :open_museum(_) => @is_museum_open = true
  }

  true
}

// Lists the game's deal as played, if anyone has chosen anything in it.
fn Saved.remember_deal(edit self) {
  diary = @diary else return
  if not @played_deals.has(diary.deal) and diary.replay().has_begun() {
    @played_deals.push(diary.deal)
  }
}

// An older save has no list, and a damaged one may have lost it, so its game counts too.
spec fn has_played(saved: Saved, deal: DealNumber) -> Bool {
  saved.played_deals.has(deal) or has_choice_in(saved.diary, deal)
}

spec fn has_choice_in(game: Diary?, deal: DealNumber) -> Bool {
  game is some(diary) and diary.deal == deal and diary.replay().has_begun()
}

spec fn is_done(request: Request, after: Saved, before: Saved) -> Bool {
  match request {
    :start(deal, seating) => after.diary
        == Diary { deal, is_replay: has_played(before, deal), seating }
      and not after.is_museum_open
    :make(move) => after.is_museum_open == before.is_in_museum()
      and (after.diary is none) == (before.diary is none)
      and if before.diary is some(earlier) and after.diary is some(later) {
        is_added(move, later, earlier)
      }
    :open_museum(_) => after.diary == before.diary and after.is_museum_open
  }
}

spec fn is_added(move: Move, later: Diary, earlier: Diary) -> Bool {
  later.deal == earlier.deal
    and later.is_replay == earlier.is_replay
    and later.seating == earlier.seating
    and later.moves
      == if is_allowed(earlier.replay(), move) { earlier.moves + [move] } else { earlier.moves }
}
