// Plays a turn, in which the computer chooses for each seat that isn't a person.
import ./calendar { Seat, seat_count }
import ./game { Choice, Game, goes_on_from, is_record_of }
import ./rivals
import ./secrets { sight_of }

// `choices` has each person's choice from left to right, and none for the computer. Returns false,
// and changes nothing, unless every person is holding the thing that they chose.
pub fn play_turn(edit game: Game, choices: [Choice?]) -> Bool {
  require choices.size == seat_count
  claim result
    == (not (old game).is_over() and every seat: Seat {
      if choices[Int(seat)] is some(choice) { (old game).hand(seat).has(choice.kind) }
    })

  claim if not result { identical(game, old game) }
  claim goes_on_from(game, old game) and game.digs == old game.digs
  claim game.turns_played == old game.turns_played + Int(result)

  // The rivals choose from what they saw before this turn, so no person's choice can sway theirs.
  claim if result {
    every seat: Seat {
      pick = game.picks[old game.picks.size + Int(seat)]
      choice = choices[Int(seat)] else rival_choice(old game, seat)
      is_record_of(pick, choice, (old game).hand(seat))
    }
  }

  if game.is_over() { return false }
  game.play(Seat.all.map(seat => choices[Int(seat)] else rival_choice(game, seat)))
}

pub fn rival_choice(game: Game, seat: Seat) -> Choice { rivals.choose(sight_of(game, seat)) }

// Two games look alike to a rival if they agree on what's public, and on that rival's own packs
// and picks. They may differ in all else: the other packs, the other capsules, and anyone else's
// dig.
spec fn look_alike(a: Game, b: Game, seat: Seat) -> Bool {
  a.turns_played == b.turns_played
    and a.craze() == b.craze()
    and a.hand(seat) == b.hand(seat)
    and every i in 0..a.turns_played * seat_count {
      (one, other) = (a.picks[i], b.picks[i])
      one.fate == other.fate
        and (if one.fate == :enjoyed { one.kind == other.kind })
        and (if one.seat == seat { one == other })
    }
}

pub proof fn rivals_never_cheat(a: Game, b: Game, seat: Seat) {
  require a.dig_by(seat) is none and b.dig_by(seat) is none
  require not a.is_over() and look_alike(a, b, seat)
  claim identical(sight_of(a, seat), sight_of(b, seat))
  claim if rival_choice(a, seat) returns choice { rival_choice(b, seat) == choice }
}
