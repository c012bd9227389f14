// Decides what each neighbor gets to see of a game.
import ./calendar { Seat }
import ./game { Game, Pick }
import ./sight { SeenPick, Sight }

pub fn sight_of(game: Game, viewer: Seat) -> Sight {
  claim result.seat == viewer and result.hand == game.hand(viewer)
  claim result.turn == game.turns_played and result.craze == game.deal.crazes[game.turn() / 5]
  claim result.picks.size == game.picks.size
  claim every i, pick in game.picks {
    seen = result.picks[i]
    is_shown =
      pick.fate == :enjoyed or pick.seat == viewer or (viewer == :you and was_dug(game, pick))
    seen.seat == pick.seat
      and seen.fate == pick.fate
      and seen.turn == pick.turn
      and seen.kind == (if is_shown { some(pick.kind) } else { none })
      and seen.pack == (if pick.seat == viewer { some(pick.pack) } else { none })
  }

  Sight {
    seat: viewer,
    turn: game.turns_played,
    hand: game.hand(viewer),
    craze: game.craze(),
    picks: game.picks.map(pick => as_seen(game, pick, viewer)),
  }
}

// A dig shows what was in the capsule at the time, and nothing that's buried later.
spec fn was_dug(game: Game, pick: Pick) -> Bool {
  game.dig is some(dig) and dig.seat == pick.seat and pick.turn < dig.turn
}

fn as_seen(game: Game, pick: Pick, viewer: Seat) -> SeenPick {
  is_own = pick.seat == viewer
  is_dug_up = viewer == :you and game.dig is some(dig) and dig.uncovers(pick)
  SeenPick {
    turn: pick.turn,
    seat: pick.seat,
    fate: pick.fate,
    kind: if is_own or is_dug_up or pick.fate == :enjoyed { pick.kind } else { none },
    pack: if is_own { pick.pack } else { none },
  }
}
