// Why the pools are true. A passed pool holds what's left of its pack and the secrets that were
// taken from it since, so any copies that don't fit in the pack are among those secrets. The unseen
// pool is what remains of the town, and the same goes for it and the packs that were never held.
part of pools

// All that the proof needs of a pool, for one kind.
spec data Tally { copies: Int, size: Int, buried: Int }

spec fn tally_of(pool: Pool, kind: Kind) -> Tally {
  Tally { copies: copies_of(kind, pool.things), size: pool.things.size, buried: pool.buried }
}

spec fn seen_source(pick: SeenPick) -> Int {
  opaque
  if 0 <= pick.turn < 20 { pack_held(pick.turn, pick.seat) } else { -1 }
}

// One pack's pool after these picks, or none if the neighbor hasn't held that pack.
spec fn tally_after(picks: [SeenPick], number: Int, kind: Kind) -> Tally? {
  last = picks.last() else return none
  before = tally_after(picks[..picks.size - 1], number, kind)
  if seen_source(last) != number { return before }
  if before is some(tally) { return less_pick(tally, last, kind) }
  pack = try last.pack
  less_pick(Tally { copies: copies_of(kind, pack), size: pack.size, buried: 0 }, last, kind)
}

spec fn less_pick(tally: Tally, pick: SeenPick, kind: Kind) -> Tally {
  Tally {
    copies: tally.copies - Int(pick.kind == kind),
    size: tally.size - Int(pick.kind is not none),
    buried: tally.buried + Int(pick.kind is none),
  }
}

spec fn is_in_hand(number: Int, sight: Sight) -> Bool {
  not sight.hand.is_empty() and 0 <= sight.turn < 20 and number == pack_held(sight.turn, sight.seat)
}

spec fn is_passed_pool(pool: Pool, sight: Sight, number: Int, kind: Kind) -> Bool {
  tally = tally_after(sight.picks, number, kind) else return false
  pool.buried == tally.buried
    and if is_in_hand(number, sight) {
      copies_of(kind, pool.things) == tally.copies - copies_of(kind, sight.hand)
        and pool.things.size == tally.size - sight.hand.size
    } else {
      copies_of(kind, pool.things) == tally.copies and pool.things.size == tally.size
    }
}

spec fn never_seen(kind: Kind, sight: Sight, passed: [Pool]) -> Int {
  kind.copies
    - sight.picks.count(pick => pick.kind == kind)
    - copies_of(kind, sight.hand)
    - passed.sum(pool => copies_of(kind, pool.things))
}

spec fn secrets_from(number: Int, kind: Kind, picks: [Pick], game: Game, viewer: Seat) -> Int {
  picks.count(
    pick => source_of(pick) == number and pick.kind == kind and is_secret(game, pick, viewer)
  )
}

// After any number of picks, a pool holds what's left of its pack, and some of the secrets that
// were taken from it.
proof fn a_tally_is_true(sight: Sight, game: Game, number: Int, kind: Kind, done: Int) {
  require is_sight_of(sight, game) and 0 <= number < 16 and 0 <= done <= game.picks.size

  spec picks = game.picks[..done]
  spec dealt = game.deal.packs[number]
  spec left =
    copies_of(kind, dealt) - picks.count(pick => source_of(pick) == number and pick.kind == kind)
  claim if tally_after(sight.picks[..done], number, kind) is some(tally) {
    tally.size - tally.buried == dealt.size - picks.count(pick => source_of(pick) == number)
      and left <= tally.copies <= left + secrets_from(number, kind, picks, game, sight.seat)
  }

  if done > 0 {
    a_tally_is_true(sight, game, number, kind, done - 1)
    pick = game.picks[done - 1]
    prove is_left_of(
      pick.pack,
      game.deal.packs[source_of(pick)],
      game.picks[..done - 1],
      source_of(pick),
    )
  }
}

// What's in a pack that the neighbor can't see into.
spec fn out_of_sight(number: Int, sight: Sight, game: Game) -> [Kind] {
  if 0 <= number < 16 and not is_in_hand(number, sight) { game.packs[number] } else { [] }
}

spec fn is_true_pool(pool: Pool, sight: Sight, game: Game, number: Int, kind: Kind) -> Bool {
  left = out_of_sight(number, sight, game)
  secrets = secrets_from(number, kind, game.picks, game, sight.seat)
  pool.things.size - pool.buried == left.size
    and copies_of(kind, left) <= copies_of(kind, pool.things) <= copies_of(kind, left) + secrets
}

proof fn a_passed_pool_is_true(pool: Pool, sight: Sight, game: Game, number: Int, kind: Kind) {
  require is_sight_of(sight, game)
    and 0 <= number < 16
    and is_passed_pool(pool, sight, number, kind)
  claim is_true_pool(pool, sight, game, number, kind)

  a_tally_is_true(sight, game, number, kind, game.picks.size)
}

// The packs that a neighbor has held are some of the sixteen.
proof fn some_packs_sum_to_less(entries: [MapEntry<Int, Pool>], below: Int, f: fn(Int) -> Int) {
  require entries.all_distinct(entry => entry.key) and 0 <= below <= 16
  require every entry in entries { entry.key >= 0 }
  require every number in 0..16 { f(number) >= 0 }
  claim entries.sum(entry => if entry.key < below { f(entry.key) } else { 0 })
    <= range_list(0, below).sum(f)

  if below > 0 {
    some_packs_sum_to_less(entries, below - 1, f)
    prove every n in 0..=entries.size {
      entries[..n].sum(entry => if entry.key < below { f(entry.key) } else { 0 })
        == entries[..n].sum(entry => if entry.key < below - 1 { f(entry.key) } else { 0 })
          + if entries[..n].any(entry => entry.key == below - 1) { f(below - 1) } else { 0 }
    }
  }
}

proof fn every_secret_has_a_pack(kind: Kind, picks: [Pick], game: Game, viewer: Seat) {
  claim range_list(0, 16).sum(number => secrets_from(number, kind, picks, game, viewer))
    == picks.count(pick => pick.kind == kind and is_secret(game, pick, viewer))

  if picks.last() is some(last) {
    before = picks[..picks.size - 1]
    every_secret_has_a_pack(kind, before, game, viewer)
    sum_differs_at(
      range_list(0, 16),
      source_of(last),
      number => secrets_from(number, kind, picks, game, viewer),
      number => secrets_from(number, kind, before, game, viewer),
    )
  }
}

proof fn the_other_packs_are_out_of_sight(sight: Sight, game: Game, f: fn([Kind]) -> Int) {
  require is_sight_of(sight, game) and f([]) == 0
  claim range_list(0, 16).sum(number => f(out_of_sight(number, sight, game)))
    == game.packs.sum(pack => f(pack)) - f(sight.hand)

  prove every n in 0..=16 {
    range_list(0, n).sum(number => f(out_of_sight(number, sight, game)))
      == game.packs[..n].sum(pack => f(pack))
        - if not game.is_over() and pack_held(game.turn(), sight.seat) < n {
          f(sight.hand)
        } else {
          0
        }
  }
}

spec fn are_passed_pools(by_pack: Map<Int, Pool>, sight: Sight) -> Bool {
  every number, pool in by_pack {
    0 <= number < 16 and every kind: Kind { is_passed_pool(pool, sight, number, kind) }
  }
}

// The three sums that the last pool is worked out from, set beside the truth.
proof fn the_passed_pools_add_up(by_pack: Map<Int, Pool>, kind: Kind, sight: Sight, game: Game) {
  require is_sight_of(sight, game) and are_passed_pools(by_pack, sight)

  spec passed = by_pack.values()
  spec secrets = secret_copies(kind, game, sight.seat)
  spec in_packs = copies_in(game.packs, kind) - copies_of(kind, sight.hand)
  spec all_in_packs = game.packs.sum(pack => pack.size) - sight.hand.size
  spec copies = passed.sum(pool => copies_of(kind, pool.things))
  spec room = passed.sum(pool => pool.things.size - pool.buried)
  spec surely = passed.sum(pool => no_room_for(kind, pool))
  claim copies <= secrets + in_packs
  claim max(0, copies - room) <= surely <= secrets
  claim surely + room - copies <= all_in_packs - in_packs

  entries = by_pack.entry_list()
  prove every entry in entries { is_true_pool(entry.value, sight, game, entry.key, kind) } by {
    a_passed_pool_is_true(entry.value, sight, game, entry.key, kind)
  }

  every_secret_has_a_pack(kind, game.picks, game, sight.seat)
  the_other_packs_are_out_of_sight(sight, game, pack => copies_of(kind, pack))
  the_other_packs_are_out_of_sight(sight, game, pack => pack.size - copies_of(kind, pack))
  some_packs_sum_to_less(
    entries,
    16,
    number => secrets_from(number, kind, game.picks, game, sight.seat),
  )
  some_packs_sum_to_less(entries, 16, number => copies_of(kind, out_of_sight(number, sight, game)))
  some_packs_sum_to_less(
    entries,
    16,
    number => out_of_sight(number, sight, game).size
      - copies_of(kind, out_of_sight(number, sight, game)),
  )
  taken_in_secret =
    entries.sum(entry => secrets_from(entry.key, kind, game.picks, game, sight.seat))
  copies_left = entries.sum(entry => copies_of(kind, out_of_sight(entry.key, sight, game)))
  others_left = entries.sum(
    entry => out_of_sight(entry.key, sight, game).size
      - copies_of(kind, out_of_sight(entry.key, sight, game))
  )
  prove taken_in_secret <= secrets
  prove copies_left <= in_packs
  prove game.packs.sum(pack => pack.size - copies_of(kind, pack))
    == game.packs.sum(pack => pack.size) - copies_in(game.packs, kind)
  prove others_left <= all_in_packs - in_packs
  prove copies <= taken_in_secret + copies_left
  prove surely <= taken_in_secret
  prove surely + room - copies <= others_left
}

proof fn kinds_add_up(things: [Kind]) {
  claim Kind.all.sum(kind => copies_of(kind, things)) == things.size
}

proof fn pools_add_up(pools: [Pool]) {
  claim Kind.all.sum(kind => pools.sum(pool => copies_of(kind, pool.things)))
    == pools.sum(pool => pool.things.size)

  sum_by_rows_or_columns(
    Kind.all,
    pools,
    (kind, pool) => copies_of(kind, pool.things),
    kind => pools.sum(pool => copies_of(kind, pool.things)),
    pool => pool.things.size,
  )
}

proof fn named_picks_add_up(picks: [SeenPick]) {
  claim Kind.all.sum(kind => picks.count(pick => pick.kind == kind))
    == picks.size - picks.count(pick => pick.kind is none)
}

proof fn eighty_things(game: Game) {
  claim game.packs.sum(pack => pack.size) + game.picks.size == 80
  claim if game.is_over() { game.packs.sum(pack => pack.size) == 0 }

  prove every n in 0..=16 {
    game.packs[..n].sum(pack => pack.size)
      == 4 * max(n / 4 * 5 - game.turns_played, 0)
        + n % 4 * min(max(n / 4 * 5 + 5 - game.turns_played, 0), 5)
  }
}

proof fn every_copy_is_somewhere(kind: Kind, sight: Sight, game: Game) {
  require is_sight_of(sight, game)
  claim kind.copies
    == sight.picks.count(pick => pick.kind == kind)
      + secret_copies(kind, game, sight.seat)
      + copies_in(game.packs, kind)
}

proof fn the_unseen_pool_has_the_rest(unseen: Pool, passed: [Pool], sight: Sight) {
  require every kind: Kind {
    copies_of(kind, unseen.things) == never_seen(kind, sight, passed)
  }

  claim unseen.things.size
    == 80
      - sight.picks.size
      + sight.picks.count(pick => pick.kind is none)
      - sight.hand.size
      - passed.sum(pool => pool.things.size)

  kinds_add_up(unseen.things)
  kinds_add_up(sight.hand)
  pools_add_up(passed)
  named_picks_add_up(sight.picks)
}

proof fn the_pools_are_true(
  by_pack: Map<Int, Pool>,
  unseen: Pool,
  kind: Kind,
  sight: Sight,
  game: Game,
) {
  spec passed = by_pack.values()

  require are_passed_pools(by_pack, sight)
  require every other: Kind {
    copies_of(other, unseen.things) == max(0, never_seen(other, sight, passed))
  }

  require unseen.buried
    == sight.picks.count(pick => pick.kind is none) - passed.sum(pool => pool.buried)

  claim if is_sight_of(sight, game) { are_true(passed + [unseen], kind, sight, game) }
  claim if is_sight_of(sight, game) { never_seen(kind, sight, passed) >= 0 }

  if not is_sight_of(sight, game) { return }
  prove every other: Kind { never_seen(other, sight, passed) >= 0 } by {
    the_passed_pools_add_up(by_pack, other, sight, game)
    every_copy_is_somewhere(other, sight, game)
  }

  the_unseen_pool_has_the_rest(unseen, passed, sight)
  the_passed_pools_add_up(by_pack, kind, sight, game)
  every_copy_is_somewhere(kind, sight, game)
  eighty_things(game)
  prove unseen.things.size - unseen.buried
    == game.packs.sum(pack => pack.size)
      - sight.hand.size
      - passed.sum(pool => pool.things.size - pool.buried)
}

// No pick takes a thing from a pool that hasn't got one, and a pack that comes back has nothing
// new.
spec fn can_be_followed(sight: Sight) -> Bool {
  sight.picks.size <= 80
    and (every pick in sight.picks { 0 <= pick.turn < 20 })
    and (sight.hand.is_empty() or 0 <= sight.turn < 20)
    and every number in 0..16 {
      every kind: Kind { has_enough(sight, number, kind) }
    }
}

spec fn has_enough(sight: Sight, number: Int, kind: Kind) -> Bool {
  (every done in 0..=sight.picks.size {
    if tally_after(sight.picks[..done], number, kind) is some(tally) { tally.copies >= 0 }
  })
    and if is_in_hand(number, sight) and tally_after(sight.picks, number, kind) is some(tally) {
      tally.copies >= copies_of(kind, sight.hand)
    }
}

proof fn a_real_sight_can_be_followed(sight: Sight, game: Game) {
  require is_sight_of(sight, game)
  claim can_be_followed(sight)

  prove every number in 0..16 {
    every kind: Kind { has_enough(sight, number, kind) }
  } by {
    a_real_sight_has_enough(sight, game, number, kind)
  }
}

proof fn a_real_sight_has_enough(sight: Sight, game: Game, number: Int, kind: Kind) {
  require is_sight_of(sight, game) and 0 <= number < 16
  claim has_enough(sight, number, kind)

  prove is_left_of(game.packs[number], game.deal.packs[number], game.picks, number)

  a_tally_is_true(sight, game, number, kind, game.picks.size)
  prove every done in 0..=sight.picks.size {
    if tally_after(sight.picks[..done], number, kind) is some(tally) { tally.copies >= 0 }
  } by {
    a_tally_is_true(sight, game, number, kind, done)
  }
}
