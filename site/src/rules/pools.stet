// Works out where the things that a neighbor can't see might be.
import ./calendar { Seat, pack_held }
import ./deal { copies_in }
import ./game { Game, Pick, is_left_of, is_true_record, source_of }
import ./secrets { as_shown, is_real, is_secret, is_sight_of }
import ./sight { SeenPick, Sight }
import ./things { Kind, copies_of }

part proofs/pools

// Things that are out of sight. Exactly `buried` of them are in other people's capsules, and the
// rest are still in packs, but there's no telling which are which.
pub data Pool { things: List<Kind>, buried: Int }

pub fn Pool.count(self, kind: Kind) -> Int { @things.count(thing => thing == kind) }

// The copies that must be underground, because there isn't room for them in the packs.
pub fn Pool.surely_buried(self, kind: Kind) -> Int {
  claim result == no_room_for(kind, self)

  max(0, @count(kind) - (@things.size - @buried))
}

// Everything that this neighbor can't see is in exactly one of these.
pub fn pools_of(sight: Sight) -> List<Pool> {
  proved require is_real(sight)
  claim never panics
  claim every kind: Kind {
    sight.picks.count(pick => pick.kind == kind)
        + copies_of(kind, sight.hand)
        + result.sum(pool => copies_of(kind, pool.things))
      == kind.copies
  }

  // These loose bounds are only here to show that no sum overflows.
  claim result.size <= 17 and every pool in result { -2000 <= pool.buried <= 80 }
  claim every game: Game {
    every kind: Kind {
      if is_sight_of(sight, game) { are_true(result, kind, sight, game) }
    }
  }

  prove every game: Game {
    if is_sight_of(sight, game) { can_be_followed(sight) }
  } by {
    a_real_sight_can_be_followed(sight, game)
  }

  by_pack = passed_pools(sight)
  passed = by_pack.values()
  proof pigeonhole_in_range(by_pack.keys(), number => number, 0, 16)
  unseen = unseen_pool(sight, passed)
  prove every game: Game {
    every kind: Kind {
      if is_sight_of(sight, game) {
        are_true(passed + [unseen], kind, sight, game) and never_seen(kind, sight, passed) >= 0
      }
    }
  } by {
    the_pools_are_true(by_pack, unseen, kind, sight, game)
  }

  passed + [unseen]
}

// The pools hold each copy that's out of sight, once. Those that they call surely buried are no
// more than really are, and at the end of the year they're all of them.
pub spec fn are_true(pools: [Pool], kind: Kind, sight: Sight, game: Game) -> Bool {
  opaque

  secrets = secret_copies(kind, game, sight.seat)
  in_other_packs = copies_in(game.packs, kind) - copies_of(kind, sight.hand)
  surely = pools.sum(pool => no_room_for(kind, pool))
  pools.sum(pool => copies_of(kind, pool.things)) == secrets + in_other_packs
    and 0 <= surely <= secrets
    and if game.is_over() { surely == secrets }
}

pub spec fn secret_copies(kind: Kind, game: Game, viewer: Seat) -> Int {
  game.picks.count(pick => pick.kind == kind and is_secret(game, pick, viewer))
}

pub spec fn no_room_for(kind: Kind, pool: Pool) -> Int {
  max(0, copies_of(kind, pool.things) - (pool.things.size - pool.buried))
}

// A pool for each pack that this neighbor has held and passed on, by the pack's number.
fn passed_pools(sight: Sight) -> Map<Int, Pool> {
  proved require can_be_followed(sight)
  claim never panics
  claim every number, pool in result { 0 <= number < 16 and 0 <= pool.buried <= 80 }
  claim every number, pool in result {
    every kind: Kind { is_passed_pool(pool, sight, number, kind) }
  }

  var pools = Map<Int, Pool>()
  for done, pick in sight.picks {
    invariant pools.size <= done
    invariant every number, pool in pools { 0 <= number < 16 and 0 <= pool.buried <= done }
    invariant every number: Int {
      every kind: Kind {
        tally_after(sight.picks[..done], number, kind)
          == if pools.get(number) is some(pool) { some(tally_of(pool, kind)) } else { none }
      }
    }

    number = pack_held(pick.turn, pick.seat)
    prove seen_source(pick) == number and sight.picks[..done + 1] == sight.picks[..done] + [pick]
    prove every kind: Kind {
      if tally_after(sight.picks[..done + 1], number, kind) is some(tally) { tally.copies >= 0 }
    }

    if pick.pack is some(pack) and not pools.has(number) {
      pools[number] = Pool { things: pack, buried: 0 }
    }

    if edit pools.get(number) is some(pool) { pool.record(pick) }
  }

  // When a pack comes back, what's still in it is in sight again.
  if not sight.hand.is_empty() and edit pools.get(pack_held(sight.turn, sight.seat)) is some(pool) {
    pool.remove_all(sight.hand)
  }

  pools
}

// The things that this neighbor has never set eyes on, given the pools of those that they have.
fn unseen_pool(sight: Sight, passed: [Pool]) -> Pool {
  proved require passed.size <= 16
    and sight.picks.size <= 80
    and every pool in passed { 0 <= pool.buried <= 80 }
  claim never panics
  claim -2000 <= result.buried <= 80
  claim every kind: Kind {
    copies_of(kind, result.things) == max(0, never_seen(kind, sight, passed))
  }

  claim result.buried
    == sight.picks.count(pick => pick.kind is none) - passed.sum(pool => pool.buried)

  var things = List<Kind>()
  for done, kind in Kind.all {
    invariant every other: Kind {
      copies_of(other, things)
        == if Int(other) < done { max(0, never_seen(other, sight, passed)) } else { 0 }
    }

    seen = sight.picks.count(pick => pick.kind == kind)
      + sight.hand.count(thing => thing == kind)
      + passed.sum(pool => pool.count(kind))
    prove kind.copies - seen == never_seen(kind, sight, passed)
    spec before = things
    things.grow_by(kind.copies - seen, kind)
    prove every other: Kind {
      copies_of(other, things)
        == copies_of(other, before) + if other == kind { max(0, kind.copies - seen) } else { 0 }
    }
  }

  secrets = sight.picks.count(pick => pick.kind is none)
  Pool { things, buried: secrets - passed.sum(pool => pool.buried) }
}

fn Pool.record(edit self, pick: SeenPick) {
  proved require if pick.kind is some(kind) { copies_of(kind, @things) > 0 }

  if pick.kind is some(kind) { @remove(kind) } else { @buried += 1 }
}

fn Pool.remove_all(edit self, things: [Kind]) {
  proved require every kind: Kind { copies_of(kind, things) <= copies_of(kind, @things) }
  claim never panics
  claim @buried == old @buried and @things.size == old @things.size - things.size
  claim every kind: Kind {
    copies_of(kind, @things) == copies_of(kind, old @things) - copies_of(kind, things)
  }

  for thing in things { @remove(thing) }
}

fn Pool.remove(edit self, kind: Kind) {
  proved require copies_of(kind, @things) > 0
  claim never panics
  claim @buried == old @buried and @things.size == old @things.size - 1
  claim every other: Kind {
    copies_of(other, @things) == copies_of(other, old @things) - Int(other == kind)
  }

  _ = @things.remove(@things.find(kind) else panic("a pack only ever loses things"))
}
