// People take turns at one screen. Their choices wait outside the game until the last is made, so
// nothing that's worked out from the game can give one away.
import ./calendar { Seat, seat_count }
import ./deal { Deal }
import ./game { Choice, Dig, Game, goes_on_from, is_record_of }
import ./scores { final_price, total }
import ./things { Kind }
import ./turns { play_turn, rival_choice, rivals_never_cheat }

pub type Draft {
  pub readonly game: Game,
  pub readonly people: List<Seat>,
  // For each seat, the choice that has been made on this turn.
  pub readonly choices: List<Choice?>,
}
  claim @choices.size == seat_count
  claim every seat: Seat {
    if @choices[Int(seat)] is some(choice) {
      @people.has(seat) and @game.hand(seat).has(choice.kind)
    }
  }
  // A turn is played as soon as nobody is left to choose.
  claim any seat: Seat { @people.has(seat) and @choices[Int(seat)] is none }
  // The computer never digs.
  claim every seat: Seat { @people.has(seat) or @game.dig_by(seat) is none }

pub fn Draft.new(take deal: Deal, take people: List<Seat>) -> Draft {
  require people.has(:you)
  claim result.game == Game(deal) and result.people == people and not result.has_begun()

  Draft { game: Game(deal), people, choices: no_choices }
}

const no_choices: List<Choice?> = [none, none, none, none]

// The person whose turn it is, or none once the year is over.
pub fn Draft.chooser(self) -> Seat? {
  claim (result is none) == @game.is_over()

  // People choose from left to right on odd picks, and from right to left on even ones.
  claim if result is some(seat) {
    is_odd_pick = (@game.turns_played + 1) % 2 == 1
    @is_yet_to_choose(seat) and every other: Seat {
      if @is_yet_to_choose(other) {
        if is_odd_pick { Int(seat) <= Int(other) } else { Int(seat) >= Int(other) }
      }
    }
  }

  if @game.is_over() { return none }
  if @game.turns_played % 2 == 0 {
    Seat.all.first_where(seat => @is_yet_to_choose(seat))
  } else {
    Seat.all.last_where(seat => @is_yet_to_choose(seat))
  }
}

fn Draft.is_yet_to_choose(self, seat: Seat) -> Bool {
  @people.has(seat) and @choices[Int(seat)] is none
}

// Whether anyone has chosen anything.
pub fn Draft.has_begun(self) -> Bool {
  claim result == (not @game.picks.is_empty() or any seat: Seat { @choices[Int(seat)] is not none })

  @game.turns_played > 0 or @choices.any(choice => choice is not none)
}

// Makes the chooser's choice. Returns false, and changes nothing, unless they're holding the thing.
pub fn Draft.choose(edit self, choice: Choice) -> Bool {
  claim result == (old self).can_choose(choice)
  claim if result { has_chosen(self, old self, choice) } else { identical(self, old self) }

  seat = @chooser() else return false
  if not @game.hand(seat).has(choice.kind) { return false }
  is_last = Seat.all.all(other => other == seat or not @is_yet_to_choose(other))
  @choices[Int(seat)] = choice
  if is_last {
    _ = play_turn(edit @game, @choices)
    @choices = no_choices
  }

  true
}

pub spec fn Draft.can_choose(self, choice: Choice) -> Bool {
  @chooser() is some(seat) and @game.hand(seat).has(choice.kind)
}

// A choice changes nothing in the game, unless it's the turn's last. Then all four take effect.
pub spec fn has_chosen(after: Draft, before: Draft, choice: Choice) -> Bool {
  chooser = before.chooser() else return false
  is_last = every seat: Seat { seat == chooser or not before.is_yet_to_choose(seat) }
  after.people == before.people
    and if is_last {
      goes_on_from(after.game, before.game)
        and after.game.turns_played == before.game.turns_played + 1
        and after.game.digs == before.game.digs
        and every seat: Seat {
          made = if seat == chooser {
            choice
          } else {
            before.choices[Int(seat)] else rival_choice(before.game, seat)
          }

          pick = after.game.picks[before.game.picks.size + Int(seat)]
          is_record_of(pick, made, before.game.hand(seat)) and after.choices[Int(seat)] is none
        }
    } else {
      after.game == before.game and every seat: Seat {
        after.choices[Int(seat)]
          == if seat == chooser { some(choice) } else { before.choices[Int(seat)] }
      }
    }
}

// The chooser digs up the capsule of `seat`. Returns false, and changes nothing, if they can't.
pub fn Draft.dig_up(edit self, seat: Seat) -> Bool {
  claim result == (old self).can_dig(seat)
  claim if result { has_dug(self, old self, seat) } else { identical(self, old self) }

  digger = @chooser() else return false
  @game.dig_up(digger, seat)
}

pub spec fn Draft.can_dig(self, seat: Seat) -> Bool {
  @chooser() is some(digger) and @game.can_dig(digger, seat)
}

// A dig is dated by the turns that are finished, so it can't find a choice that's still waiting.
pub spec fn has_dug(after: Draft, before: Draft, seat: Seat) -> Bool {
  after.people == before.people
    and after.choices == before.choices
    and goes_on_from(after.game, before.game)
    and after.game.picks == before.game.picks
    and after.game.packs == before.game.packs
    and every digger: Seat {
      after.game.dig_by(digger)
        == if before.chooser() == digger {
          some(Dig { seat, turn: before.game.turns_played })
        } else {
          before.game.dig_by(digger)
        }
    }
}

// Where the picks so far are the same, a rival makes the same choice, whichever of the other seats
// are people, and whatever they've dug up or chosen on this turn.
pub proof fn rivals_ignore_the_seating(a: Draft, b: Draft, rival: Seat) {
  require not a.people.has(rival) and not b.people.has(rival) and not a.game.is_over()
  require a.game.deal == b.game.deal
    and a.game.picks == b.game.picks
    and a.game.packs == b.game.packs
  claim if rival_choice(a.game, rival) returns choice { rival_choice(b.game, rival) == choice }

  rivals_never_cheat(a.game, b.game, rival)
}

// The same picks have the same prices and totals, whichever seats are people.
pub proof fn scores_ignore_the_seating(a: Draft, b: Draft, kind: Kind, seat: Seat) {
  require a.game.deal == b.game.deal and a.game.picks == b.game.picks
  claim final_price(a.game, kind) == final_price(b.game, kind)
  claim total(a.game, seat) == total(b.game, seat)
}
