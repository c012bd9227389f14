// All that the page may know of a game until the museum opens.
import ./calendar { Seat, Turn, seat_count }
import ./draft { Draft }
import ./game { Game }
import ./notes { Note, note_on }
import ./round_trip { Stop, round_trip }
import ./scores { due_for, due_to, earnings, points }
import ./seating { are_friends }
import ./secrets { as_shown, is_sight_of, public_picks, sight_of }
import ./sight { SeenPick, Sight, capsule_in }
import ./things { Kind }

// `latest_joy` is the points for the neighbor's latest pick, if they enjoyed it.
pub data Neighbor { key seat: Seat, points: Int, latest_joy: Int? }

// What's for one person's eyes only.
pub data Desk {
  sight: Sight,
  dug: Seat?,
  diggable: List<Seat>,
  notes: List<Note>,
  stops: List<Stop>,
}

// With no desk, all of this is public. `cover` is the person to whom the screen has to be passed.
pub data Outlook {
  turns_played: Int,
  turn: Turn,
  is_over: Bool,
  picks: List<SeenPick>,
  neighbors: List<Neighbor>,
  cover: Seat?,
  desk: Desk?,
}

// `holder` is the last person to have lifted a cover on this screen.
pub fn outlook_of(draft: Draft, holder: Seat?) -> Outlook {
  spec game = draft.game
  claim result.turns_played == game.turns_played
  claim result.turn == game.turn() and result.is_over == game.is_over()
  claim result.neighbors.size == 4
  claim every seat: Seat { result.neighbors[Int(seat)] == neighbor_in(game, seat) }
  claim result.picks
    == if result.desk is some(desk) { desk.sight.picks } else { public_picks(game) }
  claim if result.desk is some(desk) { desk == desk_of(game, desk.sight.seat) }

  // One person always has their desk. Among friends, it's only there for the person whose turn it
  // is, once they've lifted the cover.
  claim if draft.people == [:you] {
    result.desk?.sight.seat == Seat.you and result.cover is none
  } else if holder == draft.chooser() {
    result.desk?.sight.seat == holder and result.cover is none
  } else {
    result.desk is none and result.cover == draft.chooser()
  }

  claim never panics

  viewer = viewer_of(draft, holder)
  desk = viewer.map(seat => desk_of(draft.game, seat))
  Outlook {
    turns_played: draft.game.turns_played,
    turn: draft.game.turn(),
    is_over: draft.game.is_over(),
    picks: if desk is some(own) { own.sight.picks } else { public_picks(draft.game) },
    neighbors: Seat.all.map(seat => neighbor_in(draft.game, seat)),
    cover: if viewer is none { draft.chooser() } else { none },
    desk,
  }
}

fn viewer_of(draft: Draft, holder: Seat?) -> Seat? {
  if not are_friends(draft.people) { return :you }
  if holder == draft.chooser() { holder } else { none }
}

fn desk_of(game: Game, viewer: Seat) -> Desk {
  claim result.sight.seat == viewer and is_sight_of(result.sight, game)
  claim result.dug == game.dig_by(viewer)?.seat
  claim result.diggable == Seat.all.filter(seat => game.can_dig(viewer, seat))
  claim result.notes.size == Kind.all.size
  claim every kind: Kind { result.notes[Int(kind)] == note_on(result.sight, kind) }
  claim result.stops == round_trip(result.sight)
  claim never panics

  sight = sight_of(game, viewer)
  Desk {
    notes: Kind.all.map(kind => note_on(sight, kind)),
    stops: round_trip(sight),
    sight,
    dug: game.dig_by(viewer)?.seat,
    diggable: Seat.all.filter(seat => game.can_dig(viewer, seat)),
  }
}

pub fn Outlook.capsule(self, seat: Seat) -> List<Kind?> { capsule_in(@picks, seat) }

pub fn Desk.note_on(self, kind: Kind) -> Note { @notes[Int(kind)] }

fn neighbor_in(game: Game, seat: Seat) -> Neighbor {
  claim result.seat == seat and result.points == due_to(seat, :enjoyed, game.picks, game)
  claim result.latest_joy == latest_joy(game, seat)

  Neighbor { seat, points: points(game, seat, :enjoyed), latest_joy: latest_joy(game, seat) }
}

fn latest_joy(game: Game, seat: Seat) -> Int? {
  claim if game.turns_played == 0 { result is none }
  claim every pick in game.picks {
    if pick.seat == seat and pick.turn == game.turns_played - 1 {
      result == if pick.fate == :enjoyed { some(earnings(game, pick)) } else { none }
    }
  }

  if game.turns_played == 0 { return none }
  pick = game.picks[(game.turns_played - 1) * seat_count + Int(seat)]
  if pick.fate == :enjoyed { earnings(game, pick) } else { none }
}

// Two games look alike to everyone if they agree on the crazes so far, on which picks were buried,
// and on what was enjoyed. They may differ in every pack, burial and dig, and in the crazes to
// come.
spec fn look_alike_in_public(a: Game, b: Game) -> Bool {
  a.turns_played == b.turns_played
    and (every season in 0..=a.turn() / 5 { a.deal.crazes[season] == b.deal.crazes[season] })
    and every i in 0..a.turns_played * seat_count {
      (one, other) = (a.picks[i], b.picks[i])
      one.fate == other.fate and if one.fate == :enjoyed { one.kind == other.kind }
    }
}

// To one person, they also have to agree on that person's packs and picks, and on what they dug up.
spec fn look_alike_to(viewer: Seat, a: Game, b: Game) -> Bool {
  look_alike_in_public(a, b)
    and a.dig_by(viewer) == b.dig_by(viewer)
    and a.hand(viewer) == b.hand(viewer)
    and every i in 0..a.turns_played * seat_count {
      (one, other) = (a.picks[i], b.picks[i])
      was_dug_up = a.dig_by(viewer) is some(dig) and dig.seat == one.seat and one.turn < dig.turn
      (if was_dug_up { one.kind == other.kind }) and (if one.seat == viewer { one == other })
    }
}

// Everyone knows who has chosen on this turn. This says nothing of what they chose.
spec fn have_same_turn(a: Draft, b: Draft) -> Bool {
  a.people == b.people and every seat: Seat {
    (a.choices[Int(seat)] is none) == (b.choices[Int(seat)] is none)
  }
}

// A cover, and the year's end among friends, depend only on what's public.
pub proof fn a_cover_tells_no_secret(a: Draft, b: Draft, holder: Seat?) {
  require a.people != [:you] and (holder != a.chooser() or a.game.is_over())
  require have_same_turn(a, b) and look_alike_in_public(a.game, b.game)
  claim if outlook_of(a, holder) returns one and outlook_of(b, holder) returns other {
    one == other
  }

  prove a.chooser() == b.chooser()
  prove public_picks(a.game) == public_picks(b.game)
  prove every seat: Seat {
    if neighbor_in(a.game, seat) returns one and neighbor_in(b.game, seat) returns other {
      one == other
    }
  } by {
    neighbors_look_alike(a.game, b.game, seat)
  }
}

// Nor does a person's own screen depend on anything but that, and their own packs, picks and dig.
pub proof fn the_outlook_tells_no_secret(a: Draft, b: Draft, holder: Seat?, viewer: Seat) {
  require if a.people == [:you] { viewer == :you } else { holder == viewer }
  require have_same_turn(a, b) and look_alike_to(viewer, a.game, b.game)
  claim if outlook_of(a, holder) returns one and outlook_of(b, holder) returns other {
    one == other
  }

  prove a.chooser() == b.chooser()
  prove public_picks(a.game) == public_picks(b.game)

  desks_look_alike(a.game, b.game, viewer)
  prove every seat: Seat {
    if neighbor_in(a.game, seat) returns one and neighbor_in(b.game, seat) returns other {
      one == other
    }
  } by {
    neighbors_look_alike(a.game, b.game, seat)
  }
}

proof fn desks_look_alike(a: Game, b: Game, viewer: Seat) {
  require look_alike_to(viewer, a, b)
  claim if desk_of(a, viewer) returns one and desk_of(b, viewer) returns other { one == other }

  prove every i in 0..a.picks.size {
    as_shown(a, a.picks[i], viewer) == as_shown(b, b.picks[i], viewer)
  }

  prove if sight_of(a, viewer) returns one and sight_of(b, viewer) returns other { one == other }
  prove every seat: Seat { a.can_dig(viewer, seat) == b.can_dig(viewer, seat) }
}

proof fn neighbors_look_alike(a: Game, b: Game, seat: Seat) {
  require look_alike_in_public(a, b)
  claim if neighbor_in(a, seat) returns one and neighbor_in(b, seat) returns other { one == other }

  prove every i in 0..a.picks.size {
    a.picks[i].fate == :buried or due_for(a.picks[i], a) == due_for(b.picks[i], b)
  }

  prove every n in 0..=a.picks.size {
    due_to(seat, :enjoyed, a.picks[..n], a) == due_to(seat, :enjoyed, b.picks[..n], b)
  }
}
