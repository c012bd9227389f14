// Why the stops are true. Just four picks were made from the pack, so whatever is missing from it
// and wasn't named is among their secrets.
part of round_trip

spec fn missing(kind: Kind, dealt: [Kind], picks: [SeenPick], left: [Kind]) -> Int {
  dealt.count(thing => thing == kind)
    - picks.count(pick => pick.kind == kind)
    - left.count(thing => thing == kind)
}

spec fn is_on_trip(i: Int, game: Game, opener: Seat) -> Bool {
  i == index_after(0, game, opener)
    or i == index_after(1, game, opener)
    or i == index_after(2, game, opener)
    or i == index_after(3, game, opener)
}

proof fn four_picks_share_the_pack(i: Int, game: Game, opener: Seat) {
  require game.turns_played is 4 | 9 | 14 | 19 and 0 <= i < game.picks.size
  claim (source_of(game.picks[i]) == pack_held(game.turn(), opener)) == is_on_trip(i, game, opener)
}

spec fn took(passes: Int, done: Int, kind: Kind, game: Game, opener: Seat) -> Int {
  at = index_after(passes, game, opener)
  Int(at < done and game.picks[at].kind == kind)
}

proof fn taken_so_far(done: Int, kind: Kind, game: Game, opener: Seat) {
  require game.turns_played is 4 | 9 | 14 | 19 and 0 <= done <= game.picks.size

  spec held = pack_held(game.turn(), opener)
  claim game.picks[..done].count(pick => source_of(pick) == held and pick.kind == kind)
    == took(0, done, kind, game, opener)
      + took(1, done, kind, game, opener)
      + took(2, done, kind, game, opener)
      + took(3, done, kind, game, opener)

  if done > 0 {
    taken_so_far(done - 1, kind, game, opener)
    four_picks_share_the_pack(done - 1, game, opener)
  }
}

proof fn what_is_missing_is_secret(
  kind: Kind,
  dealt: [Kind],
  picks: [SeenPick],
  sight: Sight,
  game: Game,
) {
  require is_sight_of(sight, game) and sight.turn is 4 | 9 | 14 | 19
  require picks.size == 4 and picks[0].pack == dealt
  require every passes in 0..4 {
    picks[passes] == as_shown(game, game.picks[index_after(passes, game, sight.seat)], sight.seat)
  }

  claim missing(kind, dealt, picks, sight.hand) == secrets_of(kind, game, sight.seat)

  the_trip_accounts_for_the_pack(game, sight.seat, kind)
}

spec fn is_stop_for(stop: Stop, pick: SeenPick, secrets: [Kind]) -> Bool {
  stop.seat == pick.seat
    and stop.fate == pick.fate
    and if pick.kind is some(kind) {
      stop.things == [kind]
    } else {
      every kind in secrets {
        if every other in secrets { other == kind } {
          stop.things == [kind]
        } else {
          stop.things == secrets
        }
      }
    }
}

proof fn a_stop_is_true(stop: Stop, i: Int, secrets: [Kind], game: Game, viewer: Seat) {
  require 0 <= i < 3 and game.turns_played is 4 | 9 | 14 | 19

  spec pick = gone_from(game, viewer)[i]

  require is_stop_for(stop, as_shown(game, pick, viewer), secrets)
  require every kind: Kind { copies_of(kind, secrets) == secrets_of(kind, game, viewer) }

  claim is_true_stop(stop, pick, game, viewer)

  if not is_secret(game, pick, viewer) { return }
  prove every other in gone_from(game, viewer) {
    if is_secret(game, other, viewer) { secrets.has(other.kind) }
  }

  prove secrets.has(pick.kind)
  if every other in gone_from(game, viewer) {
    not is_secret(game, other, viewer) or other.kind == pick.kind
  } {
    prove every kind: Kind { kind == pick.kind or secrets_of(kind, game, viewer) == 0 }
    prove every kind: Kind { kind == pick.kind or not secrets.has(kind) }
    prove every kind in secrets { kind == pick.kind }
  }
}
