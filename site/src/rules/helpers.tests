import ./calendar { Seat }
import ./deal { Deal, DealNumber }
import ./game { Choice, Game }
import ./things { Fate }

// Which thing in a pack to take, wrapping around if the pack is smaller, and what to do with it.
pub data Whim { position: u8, fate: Fate }

pub fn choice_for(game: Game, seat: Seat, whim: Whim) -> Choice {
  hand = game.hand(seat)
  Choice { kind: hand[Int(whim.position) % hand.size], fate: whim.fate }
}

// Each position of a game in which all four follow the whims in turn, from the deal to the end.
// Each digs up the first capsule that they can, from `dig_turn` on.
pub fn positions(number: DealNumber, whims: [Whim], dig_turn: Int) -> List<Game> {
  var game = Game(Deal(number))
  var games: List<Game> = [game]
  cycle = whims + [Whim { position: 0, fate: :buried }, Whim { position: 1, fate: :enjoyed }]
  while not game.is_over() {
    next = seat_whims(cycle, game.picks.size)
    expect game.play(Seat.all.map(seat => choice_for(game, seat, next[Int(seat)])))
    if game.turns_played >= dig_turn {
      for digger in Seat.all {
        for seat in Seat.all { _ = game.dig_up(digger, seat) }
      }
    }

    games.push(game)
  }

  games
}

fn seat_whims(cycle: [Whim], from: Int) -> List<Whim> {
  List.filled_by(Seat.all.size, i => cycle[(from + i) % cycle.size])
}
