// Works out where the things that a neighbor can't see might be.
import ./calendar { pack_held }
import ./sight { SeenPick, Sight }
import ./things { Kind }

// Things that are out of sight. Exactly `buried` of them are in other people's capsules, and the
// rest are still in packs, but there's no telling which are which.
pub data Pool { things: List<Kind>, buried: Int }

pub fn Pool.count(self, kind: Kind) -> Int { @things.count(thing => thing == kind) }

// The copies that must be underground, because there isn't room for them in the packs.
pub fn Pool.surely_buried(self, kind: Kind) -> Int {
  max(0, @count(kind) - (@things.size - @buried))
}

// Everything that this neighbor can't see is in exactly one of these.
pub fn pools_of(sight: Sight) -> List<Pool> {
  passed = passed_pools(sight)
  passed + [unseen_pool(sight, passed)]
}

// A pool for each pack that this neighbor has held and passed on.
fn passed_pools(sight: Sight) -> List<Pool> {
  var pools = Map<Int, Pool>()
  for pick in sight.picks {
    number = pack_held(pick.turn, pick.seat)
    if pick.pack is some(pack) and not pools.has(number) {
      pools[number] = Pool { things: pack, buried: 0 }
    }

    if edit pools.get(number) is some(pool) { pool.record(pick) }
  }

  // When a pack comes back, what's still in it is in sight again.
  if not sight.hand.is_empty() and edit pools.get(pack_held(sight.turn, sight.seat)) is some(pool) {
    for thing in sight.hand { pool.remove(thing) }
  }

  pools.values()
}

// The things that this neighbor has never set eyes on, given the pools of those that they have.
fn unseen_pool(sight: Sight, passed: [Pool]) -> Pool {
  var things = List<Kind>()
  for kind in Kind.all {
    seen = sight.picks.count(pick => pick.kind == kind)
      + sight.hand.count(thing => thing == kind)
      + passed.sum(pool => pool.count(kind))
    things.grow_by(kind.copies - seen, kind)
  }

  secrets = sight.picks.count(pick => pick.kind is none)
  Pool { things, buried: secrets - passed.sum(pool => pool.buried) }
}

fn Pool.record(edit self, pick: SeenPick) {
  if pick.kind is some(kind) { @remove(kind) } else { @buried += 1 }
}

fn Pool.remove(edit self, kind: Kind) {
  _ = @things.remove(@things.find(kind) else panic("a pack only ever loses things"))
}
