// All that the page may know of a game until the museum opens.
import ./calendar { Seat, Turn, seat_count }
import ./game { Game }
import ./notes { Note, note_on }
import ./scores { due_for, due_to, earnings, points }
import ./secrets { as_shown, is_sight_of, sight_of }
import ./sight { Sight }
import ./things { Kind }

// `latest_joy` is the points for the neighbor's latest pick, if they enjoyed it.
pub data Neighbor { key seat: Seat, points: Int, latest_joy: Int?, can_be_dug_up: Bool }

pub data Outlook {
  sight: Sight,
  turn: Turn,
  is_over: Bool,
  dug: Seat?,
  neighbors: List<Neighbor>,
  notes: List<Note>,
}

pub fn outlook_of(game: Game) -> Outlook {
  claim result.sight.seat == :you and is_sight_of(result.sight, game)
  claim result.turn == game.turn() and result.is_over == game.is_over()
  claim result.dug == game.dig_by(:you)?.seat
  claim result.neighbors.size == 4
  claim every seat: Seat { result.neighbors[Int(seat)] == neighbor_in(game, seat) }
  claim result.notes.size == Kind.all.size
  claim every kind: Kind { result.notes[Int(kind)] == note_on(result.sight, kind) }
  claim never panics

  sight = sight_of(game, :you)
  Outlook {
    notes: Kind.all.map(kind => note_on(sight, kind)),
    sight,
    turn: game.turn(),
    is_over: game.is_over(),
    dug: game.dig_by(:you)?.seat,
    neighbors: Seat.all.map(seat => neighbor_in(game, seat)),
  }
}

pub fn Outlook.note_on(self, kind: Kind) -> Note { @notes[Int(kind)] }

pub fn Outlook.can_dig(self, seat: Seat) -> Bool { @neighbors[Int(seat)].can_be_dug_up }

fn neighbor_in(game: Game, seat: Seat) -> Neighbor {
  claim result.seat == seat and result.points == due_to(seat, :enjoyed, game.picks, game)
  claim result.latest_joy == latest_joy(game, seat)
    and result.can_be_dug_up == game.can_dig(:you, seat)

  Neighbor {
    seat,
    points: points(game, seat, :enjoyed),
    latest_joy: latest_joy(game, seat),
    can_be_dug_up: game.can_dig(:you, seat),
  }
}

fn latest_joy(game: Game, seat: Seat) -> Int? {
  claim if game.turns_played == 0 { result is none }
  claim every pick in game.picks {
    if pick.seat == seat and pick.turn == game.turns_played - 1 {
      result == if pick.fate == :enjoyed { some(earnings(game, pick)) } else { none }
    }
  }

  if game.turns_played == 0 { return none }
  pick = game.picks[(game.turns_played - 1) * seat_count + Int(seat)]
  if pick.fate == :enjoyed { earnings(game, pick) } else { none }
}

// Two games look alike to you if they agree on what's public, your own packs and picks, and what
// you dug up. They may differ in the other packs, the other burials and the crazes to come.
spec fn look_alike_to_you(a: Game, b: Game) -> Bool {
  a.turns_played == b.turns_played
    and a.dig_by(:you) == b.dig_by(:you)
    and a.hand(:you) == b.hand(:you)
    and (every season in 0..=a.turn() / 5 { a.deal.crazes[season] == b.deal.crazes[season] })
    and every i in 0..a.turns_played * seat_count {
      (one, other) = (a.picks[i], b.picks[i])
      was_dug_up = a.dig_by(:you) is some(dig) and dig.seat == one.seat and one.turn < dig.turn
      one.fate == other.fate
        and (if one.fate == :enjoyed or was_dug_up { one.kind == other.kind })
        and (if one.seat == :you { one == other })
    }
}

pub proof fn the_outlook_tells_no_secret(a: Game, b: Game) {
  require look_alike_to_you(a, b)
  claim if outlook_of(a) returns one and outlook_of(b) returns other { one == other }

  prove every i in 0..a.picks.size {
    as_shown(a, a.picks[i], :you) == as_shown(b, b.picks[i], :you)
  }

  prove if sight_of(a, :you) returns one and sight_of(b, :you) returns other { one == other }
  prove every seat: Seat {
    if neighbor_in(a, seat) returns one and neighbor_in(b, seat) returns other { one == other }
  } by {
    neighbors_look_alike(a, b, seat)
  }
}

proof fn neighbors_look_alike(a: Game, b: Game, seat: Seat) {
  require look_alike_to_you(a, b)
  claim if neighbor_in(a, seat) returns one and neighbor_in(b, seat) returns other { one == other }

  prove every i in 0..a.picks.size {
    a.picks[i].fate == :buried or due_for(a.picks[i], a) == due_for(b.picks[i], b)
  }

  prove every n in 0..=a.picks.size {
    due_to(seat, :enjoyed, a.picks[..n], a) == due_to(seat, :enjoyed, b.picks[..n], b)
  }

  prove a.can_dig(:you, seat) == b.can_dig(:you, seat)
}
