// The draft itself: what's left in each pack, and what became of every pick.
import json { Json }

import ./calendar {
  Seat, Turn, pack_count, pack_held, pack_size, season_of, seat_count, turn_count,
}
import ./deal { Deal, copies_in }
import ./things { Fate, Kind }

pub data Choice { kind: Kind, fate: Fate }
pub Choice is Json

// `pack` is what the neighbor was holding, including the thing that they took.
pub data Pick { turn: Turn, seat: Seat, pack: List<Kind>, kind: Kind, fate: Fate }

// One neighbor's one look inside the capsule of `seat`, and the turn on which they took it.
pub data Dig { seat: Seat, turn: Int }

pub fn Dig.uncovers(self, pick: Pick) -> Bool { pick.seat == @seat and pick.turn < @turn }

pub type Game {
  pub readonly deal: Deal,
  pub readonly packs: List<List<Kind>>,
  pub readonly picks: List<Pick>,
  pub readonly turns_played: Int,
  pub readonly digs: List<Dig?>,
}
  claim 0 <= @turns_played <= turn_count and @packs.size == pack_count
  // Each neighbor has made exactly one pick on each turn.
  claim @picks.size == @turns_played * seat_count
  claim every i, pick in @picks {
    pick.turn == i / seat_count and Int(pick.seat) == i % seat_count
  }
  claim every number, pack in @packs { pack.size == things_left(number, @turns_played) }
  // Each copy is in one place: it's still in a pack, or it was enjoyed, or it was buried.
  claim every kind: Kind { accounted_for(@packs, @picks, kind) == kind.copies }
  // A pack is just as it was dealt until its season's first pick.
  claim every number, pack in @packs {
    number / seat_count * pack_size < @turns_played or pack == @deal.packs[number]
  }
  claim is_true_record(@picks, @packs, @deal.packs)
  // A dig is of another's capsule, and is dated no later than today, so it can't show the future.
  claim @digs.size == seat_count and every digger: Seat {
    if @digs[Int(digger)] is some(dig) {
      dig.seat != digger and dig.turn <= @turns_played and dig.turn < turn_count
    }
  }
  claim every method { goes_on_from(self, old self) }

// Nothing is taken back: the later game has the same deal, and the earlier one's picks and digs.
pub spec fn goes_on_from(later: Game, earlier: Game) -> Bool {
  later.deal == earlier.deal and later.picks.starts_with(earlier.picks) and every seat: Seat {
    earlier.dig_by(seat) is none or later.dig_by(seat) == earlier.dig_by(seat)
  }
}

// Each pack holds what it was dealt, less what has been picked from it. That's so today, and it
// was so of the pack in each pick's record.
pub spec fn is_true_record(picks: [Pick], packs: [List<Kind>], dealt: [List<Kind>]) -> Bool {
  opaque

  packs.size == pack_count
    and dealt.size == pack_count
    and (every number, pack in packs { is_left_of(pack, dealt[number], picks, number) })
    and every i, pick in picks {
      is_left_of(pick.pack, dealt[source_of(pick)], picks[..i], source_of(pick))
        and pick.pack.has(pick.kind)
    }
}

pub spec fn is_left_of(pack: [Kind], dealt: [Kind], picks: [Pick], number: Int) -> Bool {
  pack.size == dealt.size - picks.count(pick => source_of(pick) == number) and every kind: Kind {
    pack.count(thing => thing == kind)
      == dealt.count(thing => thing == kind)
        - picks.count(pick => source_of(pick) == number and pick.kind == kind)
  }
}

// The number of the pack that a pick was made from.
pub spec fn source_of(pick: Pick) -> Int {
  opaque

  claim 0 <= result < pack_count

  pack_held(pick.turn, pick.seat)
}

spec fn things_left(pack_number: Int, turns_played: Int) -> Int {
  min(max((pack_number / seat_count + 1) * pack_size - turns_played, 0), pack_size)
}

spec fn accounted_for(packs: [List<Kind>], picks: [Pick], kind: Kind) -> Int {
  copies_in(packs, kind)
    + picks.count(pick => pick.kind == kind and pick.fate == :enjoyed)
    + picks.count(pick => pick.kind == kind and pick.fate == :buried)
}

pub fn Game.new(take deal: Deal) -> Game {
  claim identical(result.deal, deal) and result.packs == deal.packs
  claim result.turns_played == 0 and result.picks.is_empty()
  claim every seat: Seat { result.dig_by(seat) is none }

  Game { packs: deal.packs, deal, picks: [], turns_played: 0, digs: [none, none, none, none] }
}

pub fn Game.is_over(self) -> Bool {
  claim result == (@turns_played == 20)

  @turns_played == turn_count
}

// The turn that's being played, or the last one once the game is over.
pub fn Game.turn(self) -> Turn {
  claim result == if @is_over() { 19 } else { @turns_played }

  min(@turns_played, turn_count - 1)
}

pub fn Game.craze(self) -> Kind {
  claim result == @deal.crazes[@turn() / 5]

  @deal.craze(season_of(@turn()))
}

// The pack that a neighbor has to pick from now.
pub fn Game.hand(self, seat: Seat) -> [Kind] {
  claim result.is_empty() == @is_over()
  claim if not @is_over() { result == @packs[pack_held(@turns_played, seat)] }

  // Each season begins with the deal's next four packs, from left to right.
  claim if @turns_played is 0 | 5 | 10 | 15 {
    result == @deal.packs[@turns_played / 5 * 4 + Int(seat)]
  }

  if @is_over() { [] } else { @packs[pack_held(@turns_played, seat)] }
}

// How many of a kind have met this fate, among all four neighbors.
pub fn Game.count(self, kind: Kind, fate: Fate) -> Int {
  @picks.count(pick => pick.kind == kind and pick.fate == fate)
}

// Plays one turn, given a choice for each seat from left to right. Returns false, and changes
// nothing, unless everyone chose a thing from their own pack.
pub fn Game.play(edit self, choices: [Choice]) -> Bool {
  require choices.size == seat_count
  claim result == every seat: Seat { (old self).hand(seat).has(choices[Int(seat)].kind) }
  claim if not result { identical(self, old self) }
  claim identical(@deal, old @deal) and @digs == old @digs
  claim every i, pick in old @picks { @picks[i] == pick }
  claim if result {
    @turns_played == old @turns_played + 1 and every seat: Seat {
      is_record_of(@picks[old @picks.size + Int(seat)], choices[Int(seat)], (old self).hand(seat))
    }
  }

  claim if result {
    every seat: Seat {
      passed_on = @packs[pack_held(old @turn(), seat)]
      is_permutation(passed_on + [choices[Int(seat)].kind], (old self).hand(seat))
    }
  }

  if not Seat.all.all(seat => @hand(seat).has(choices[Int(seat)].kind)) { return false }
  turn: Turn = @turns_played
  for done, seat in Seat.all {
    invariant @packs.size == pack_count and @picks.size == old @picks.size + done
    invariant every kind: Kind { accounted_for(@packs, @picks, kind) == kind.copies }

    // The earlier picks stay as they were, and the record stays true as it grows.
    invariant every i, pick in old @picks { @picks[i] == pick }
    invariant is_true_record(@picks, @packs, @deal.packs)
    invariant every number, pack in @packs {
      number / seat_count == turn / pack_size or pack == (old @packs)[number]
    }

    invariant every other: Seat {
      held = pack_held(turn, other)
      if Int(other) < done {
        pick = @picks[old @picks.size + Int(other)]
        pick.turn == turn
          and pick.seat == other
          and is_permutation(@packs[held] + [pick.kind], (old @packs)[held])
          and is_record_of(pick, choices[Int(other)], (old @packs)[held])
      } else {
        @packs[held] == (old @packs)[held]
      }
    }

    spec (packs, picks) = (@packs, @picks)
    take_pick(edit @packs, edit @picks, turn, seat, choices[done])
    proof a_pick_keeps_the_record_true(picks, packs, @picks[picks.size], @packs, @deal.packs)
  }

  @turns_played += 1
  true
}

pub spec fn is_record_of(pick: Pick, choice: Choice, pack: [Kind]) -> Bool {
  pick.kind == choice.kind and pick.fate == choice.fate and pick.pack == pack
}

// Moves one thing out of a neighbor's pack and into the record.
fn take_pick(
  edit packs: List<List<Kind>>,
  edit picks: List<Pick>,
  turn: Turn,
  seat: Seat,
  choice: Choice,
) {
  spec held = pack_held(turn, seat)
  proved require packs.size == pack_count and packs[held].has(choice.kind)
  claim packs.size == pack_count and is_permutation(packs[held] + [choice.kind], old packs[held])
  claim every number, pack in packs { number == held or pack == (old packs)[number] }
  claim picks
    == old picks
      + [Pick { turn, seat, pack: old packs[held], kind: choice.kind, fate: choice.fate }]
  claim every kind: Kind {
    accounted_for(packs, picks, kind) == accounted_for(old packs, old picks, kind)
  }

  edit pack = packs[pack_held(turn, seat)]
  picks.push(Pick { turn, seat, pack, kind: choice.kind, fate: choice.fate })
  _ = pack.remove(pack.find(choice.kind) else panic("the choice was checked"))
}

proof fn a_pick_keeps_the_record_true(
  picks: [Pick],
  packs: [List<Kind>],
  pick: Pick,
  packs_after: [List<Kind>],
  dealt: [List<Kind>],
) {
  spec held = pack_held(pick.turn, pick.seat)

  require is_true_record(picks, packs, dealt)
    and packs.size == pack_count
    and packs_after.size == pack_count
  require pick.pack == packs[held] and is_permutation(packs_after[held] + [pick.kind], packs[held])
  require every number, pack in packs_after { number == held or pack == packs[number] }

  claim is_true_record(picks + [pick], packs_after, dealt)
}

pub fn Game.dig_by(self, digger: Seat) -> Dig? { @digs[Int(digger)] }

pub fn Game.can_dig(self, digger: Seat, seat: Seat) -> Bool {
  has_buried = @picks.any(pick => pick.seat == seat and pick.fate == :buried)
  @dig_by(digger) is none and seat != digger and has_buried and not @is_over()
}

// Returns false if the dig isn't allowed. It's only a look, so everything stays buried.
pub fn Game.dig_up(edit self, digger: Seat, seat: Seat) -> Bool {
  claim result
    == ((old self).dig_by(digger) is none
      and seat != digger
      and old @turns_played < turn_count
      and any pick in old @picks { pick.seat == seat and pick.fate == :buried })
  claim every other: Seat {
    @dig_by(other)
      == if result and other == digger {
        some(Dig { seat, turn: @turns_played })
      } else {
        (old self).dig_by(other)
      }
  }

  claim identical(self, Game { ..old self, digs: @digs })

  if not @can_dig(digger, seat) { return false }
  @digs[Int(digger)] = Dig { seat, turn: @turns_played }
  true
}

// When the year ends, every copy has been enjoyed or buried, and none has been both.
pub proof fn nothing_is_left_over(game: Game, kind: Kind) {
  require game.is_over()
  claim game.count(kind, :enjoyed) + game.count(kind, :buried) == kind.copies
}
