// Decides what each neighbor gets to see of a game.
import ./calendar { Seat }
import ./game { Game, Pick, is_true_record }
import ./sight { SeenPick, Sight }

pub fn sight_of(game: Game, viewer: Seat) -> Sight {
  claim result.seat == viewer and is_sight_of(result, game)
  claim is_real(result)
  claim never panics

  Sight {
    seat: viewer,
    turn: game.turns_played,
    hand: game.hand(viewer),
    craze: game.craze(),
    picks: game.picks.map(pick => as_seen(game, pick, viewer)),
  }
}

pub spec fn is_sight_of(sight: Sight, game: Game) -> Bool {
  sight.hand == game.hand(sight.seat)
    and sight.turn == game.turns_played
    and sight.craze == game.deal.crazes[game.turn() / 5]
    and sight.picks == game.picks.map(pick => as_shown(game, pick, sight.seat))
}

// A made-up Sight may not add up, so code that reasons from one asks for this.
pub spec fn is_real(sight: Sight) -> Bool {
  any game: Game { is_sight_of(sight, game) }
}

pub proof fn no_pack_has_more_than_five(sight: Sight) {
  require is_real(sight)
  claim sight.hand.size <= 5
  claim every pick in sight.picks {
    if pick.pack is some(pack) { pack.size <= 5 }
  }
}

pub spec fn as_shown(game: Game, pick: Pick, viewer: Seat) -> SeenPick {
  SeenPick {
    turn: pick.turn,
    seat: pick.seat,
    fate: pick.fate,
    kind: if is_secret(game, pick, viewer) { none } else { some(pick.kind) },
    pack: if pick.seat == viewer { some(pick.pack) } else { none },
  }
}

// Someone else's burial is a secret, unless the viewer dug it up.
pub spec fn is_secret(game: Game, pick: Pick, viewer: Seat) -> Bool {
  pick.fate == :buried and pick.seat != viewer and not was_dug(game, pick, viewer)
}

// A dig shows what was in the capsule at the time, and nothing that's buried later.
spec fn was_dug(game: Game, pick: Pick, digger: Seat) -> Bool {
  game.dig_by(digger) is some(dig) and dig.seat == pick.seat and pick.turn < dig.turn
}

fn as_seen(game: Game, pick: Pick, viewer: Seat) -> SeenPick {
  is_own = pick.seat == viewer
  is_dug_up = game.dig_by(viewer) is some(dig) and dig.uncovers(pick)
  SeenPick {
    turn: pick.turn,
    seat: pick.seat,
    fate: pick.fate,
    kind: if is_own or is_dug_up or pick.fate == :enjoyed { pick.kind } else { none },
    pack: if is_own { pick.pack } else { none },
  }
}

// The picks as everyone sees them, with no pack and no buried thing.
pub fn public_picks(game: Game) -> List<SeenPick> {
  claim result.size == game.picks.size
  claim every i, seen in result {
    pick = game.picks[i]
    (seen.turn, seen.seat, seen.fate) == (pick.turn, pick.seat, pick.fate)
      and seen.pack is none
      and if pick.fate == :buried { seen.kind is none } else { seen.kind == pick.kind }
  }

  game.picks.map(pick => SeenPick {
    turn: pick.turn,
    seat: pick.seat,
    fate: pick.fate,
    kind: if pick.fate == :enjoyed { pick.kind } else { none },
    pack: none,
  })
}
