// What became of the things that are gone from the pack that comes back. It's worked out from a
// Sight, so it tells a neighbor nothing that they couldn't work out for themselves.
import ./calendar { Seat, pack_held, pack_size, season_of, seat_count }
import ./game { Game, Pick, is_left_of, is_true_record, source_of }
import ./secrets { as_shown, is_real, is_secret, is_sight_of }
import ./sight { SeenPick, Sight }
import ./things { Fate, Kind, copies_of }

part proofs/round_trip

// One neighbor's pick from the pack. `things` is just the thing that they took, if that can be
// told. Otherwise it's every copy that was buried from the pack in secret, and they took one.
pub data Stop { key seat: Seat, fate: Fate, things: List<Kind> }

// The other neighbors' picks, in the order in which the pack reached them. There are none unless
// it's a season's last turn.
pub fn round_trip(sight: Sight) -> List<Stop> {
  proved require is_real(sight)
  claim never panics
  claim result.size == if sight.turn is 4 | 9 | 14 | 19 { 3 } else { 0 }
  claim every game: Game {
    if is_sight_of(sight, game) and not result.is_empty() { is_true_trip(result, game, sight.seat) }
  }

  if sight.turn % pack_size != pack_size - 1 { return [] }
  picks = [pick_after(0, sight), pick_after(1, sight), pick_after(2, sight), pick_after(3, sight)]
  dealt = picks[0].pack else panic("that was their own pick")
  prove every game: Game {
    every kind: Kind {
      if is_sight_of(sight, game) {
        missing(kind, dealt, picks, sight.hand) == secrets_of(kind, game, sight.seat)
      }
    }
  } by {
    if is_sight_of(sight, game) { what_is_missing_is_secret(kind, dealt, picks, sight, game) }
  }

  secrets = unaccounted_for(dealt, picks, sight.hand)
  prove every game: Game {
    every passes in 1..=3 {
      if is_sight_of(sight, game) {
        picks[passes].kind is not none
          or copies_of(gone_from(game, sight.seat)[passes - 1].kind, secrets) > 0
      }
    }
  }

  stops: List<Stop> = [
    stop_for(picks[1], secrets),
    stop_for(picks[2], secrets),
    stop_for(picks[3], secrets),
  ]
  prove every game: Game {
    every i in 0..3 {
      if is_sight_of(sight, game) {
        is_true_stop(stops[i], gone_from(game, sight.seat)[i], game, sight.seat)
      }
    }
  } by {
    if is_sight_of(sight, game) { a_stop_is_true(stops[i], i, secrets, game, sight.seat) }
  }

  stops
}

// The pick that was made from the pack once it had been passed on this many times.
fn pick_after(passes: Int, sight: Sight) -> SeenPick {
  proved require is_real(sight) and sight.turn is 4 | 9 | 14 | 19 and 0 <= passes <= 3
  claim never panics
  claim every game: Game {
    if is_sight_of(sight, game) {
      result == as_shown(game, game.picks[index_after(passes, game, sight.seat)], sight.seat)
    }
  }

  turn = sight.turn + 1 - pack_size + passes
  house = (Int(sight.seat) + passes * season_of(turn).stride) % seat_count
  sight.picks[turn * seat_count + house]
}

// These come in the order of the table of kinds, which says nothing of who took which.
fn unaccounted_for(dealt: [Kind], picks: [SeenPick], left: [Kind]) -> List<Kind> {
  proved require every kind: Kind { 0 <= missing(kind, dealt, picks, left) <= 3 }
  claim never panics
  claim every kind: Kind { copies_of(kind, result) == missing(kind, dealt, picks, left) }

  var things = List<Kind>()
  for done, kind in Kind.all {
    invariant every other: Kind {
      copies_of(other, things)
        == if Int(other) < done { missing(other, dealt, picks, left) } else { 0 }
    }

    named = picks.count(pick => pick.kind == kind) + left.count(thing => thing == kind)
    spec before = things
    things.grow_by(dealt.count(thing => thing == kind) - named, kind)
    prove every other: Kind {
      copies_of(other, things)
        == copies_of(other, before)
          + if other == kind { missing(kind, dealt, picks, left) } else { 0 }
    }
  }

  things
}

fn stop_for(pick: SeenPick, secrets: [Kind]) -> Stop {
  proved require pick.kind is not none or not secrets.is_empty()
  claim never panics
  claim is_stop_for(result, pick, secrets)

  things: List<Kind> = if pick.kind is some(kind) {
    [kind]
  } else if secrets.all(secret => secret == secrets[0]) {
    [secrets[0]]
  } else {
    secrets
  }

  Stop { seat: pick.seat, fate: pick.fate, things }
}

// A season's packs are opened four turns before its last. They go right in spring and fall.
spec fn index_after(passes: Int, game: Game, opener: Seat) -> Int {
  way = if game.turns_played is 4 | 14 { 1 } else { -1 }
  (game.turns_played - 4 + passes) * 4 + (Int(opener) + way * passes + 4) % 4
}

// The other three neighbors' picks from the pack that `opener` opened.
spec fn gone_from(game: Game, opener: Seat) -> [Pick] {
  [
    game.picks[index_after(1, game, opener)],
    game.picks[index_after(2, game, opener)],
    game.picks[index_after(3, game, opener)],
  ]
}

spec fn secrets_of(kind: Kind, game: Game, viewer: Seat) -> Int {
  gone_from(game, viewer).count(pick => pick.kind == kind and is_secret(game, pick, viewer))
}

spec fn is_true_trip(stops: [Stop], game: Game, viewer: Seat) -> Bool {
  stops.size == 3
    and every i, pick in gone_from(game, viewer) { is_true_stop(stops[i], pick, game, viewer) }
}

// A stop names just the thing that was taken, unless that's one of several different secrets. Then
// it has each of those secrets, and nothing else.
spec fn is_true_stop(stop: Stop, pick: Pick, game: Game, viewer: Seat) -> Bool {
  opaque

  is_in_doubt = is_secret(game, pick, viewer) and any other in gone_from(game, viewer) {
    is_secret(game, other, viewer) and other.kind != pick.kind
  }

  stop.seat == pick.seat
    and stop.fate == pick.fate
    and stop.things.has(pick.kind)
    and if is_in_doubt {
      every kind: Kind {
        copies_of(kind, stop.things) == secrets_of(kind, game, viewer)
      }
    } else {
      stop.things == [pick.kind]
    }
}

// The three picks that the stops tell of are just what has gone from the pack since it was passed
// on.
pub proof fn the_trip_accounts_for_the_pack(game: Game, opener: Seat, kind: Kind) {
  require game.turns_played is 4 | 9 | 14 | 19

  spec opening = game.picks[index_after(0, game, opener)]
  claim opening.seat == opener and every pick in gone_from(game, opener) { pick.seat != opener }
  claim opening.pack.count(thing => thing == kind) - Int(opening.kind == kind)
    == gone_from(game, opener).count(pick => pick.kind == kind)
      + game.hand(opener).count(thing => thing == kind)

  held = pack_held(game.turn(), opener)
  first = index_after(0, game, opener)
  prove every i in 0..game.picks.size {
    (source_of(game.picks[i]) == held) == is_on_trip(i, game, opener)
  } by {
    four_picks_share_the_pack(i, game, opener)
  }

  prove is_left_of(opening.pack, game.deal.packs[held], game.picks[..first], held)
  prove is_left_of(game.packs[held], game.deal.packs[held], game.picks, held)
  taken_so_far(game.picks.size, kind, game, opener)
  taken_so_far(first, kind, game, opener)
}
