// How a rival chooses. Everything here starts from a Sight, so a rival can't cheat.
import random

import ./calendar { Seat }
import ./game { Choice }
import ./pools { Pool, pools_of }
import ./price { price_with }
import ./secrets { is_real, no_pack_has_more_than_five }
import ./sight { Sight }
import ./things { Kind, copies_of, joy_of }

// A rival's guess at the chance that a thing which is still in a pack will end up buried.
const usual_burial_chance = 0.2

// The least and the most points that a neighbor would give up today for a dollar in fifty years.
table patience(seat: Seat) -> (F64, F64) {
  :rosa => (0.2, 1.2)
  :otis => (0.2, 1.9)
  :mei  => (0.45, 1.05)
  :you  => (1.0, 1.0)
}

data Option { choice: Choice, appeal: F64 }

pub fn choose(sight: Sight) -> Choice {
  require not sight.hand.is_empty()
  proved require is_real(sight)
  claim never panics
  claim sight.hand.has(result.kind)

  var best = best_use_of(sight, sight.hand[0])
  for kind in sight.hand[1..] {
    option = best_use_of(sight, kind)
    if option.appeal > best.appeal { best = option }
  }

  best.choice
}

fn best_use_of(sight: Sight, kind: Kind) -> Option {
  proved require is_real(sight) and sight.hand.has(kind)
  claim never panics
  claim result.choice.kind == kind

  now = F64(joy_of(kind, sight.craze))
  later = gain_from_burying(sight, kind) * fondness(sight, kind)
  Option {
    choice: Choice { kind, fate: if later > now { :buried } else { :enjoyed } },
    appeal: max(now, later),
  }
}

// Rivals who all weighed things alike would bury the same numbers in every game. So each grows
// fond of different kinds, which are drawn by lot from the first pack that they open.
fn fondness(sight: Sight, kind: Kind) -> F64 {
  proved require is_real(sight)
  claim never panics

  first_pack = sight.picks.filter_map(pick => pick.pack).first() else sight.hand
  var seed = Int(sight.seat)
  proof no_pack_has_more_than_five(sight)
  for done, thing in first_pack {
    invariant 0 <= seed < 4 << (4 * done)

    seed = seed * Kind.all.size + Int(thing)
  }

  var rng = random.stream(seed, Int(kind))
  (least, most) = patience(sight.seat)
  least + (most - least) * rng.float()
}

// The dollars that burying one copy should add to a capsule. That's less than its price if the
// capsule already has some, since those get cheaper.
fn gain_from_burying(sight: Sight, kind: Kind) -> F64 {
  proved require is_real(sight) and sight.hand.has(kind)
  claim never panics

  known = sight.picks.count(pick => pick.kind == kind and pick.fate == :buried)
  own = sight.capsule(sight.seat).count(thing => thing == kind)
  odds = odds_of_each_count(burial_chances(sight, kind))
  before = if own == 0 { 0.0 } else { F64(own) * expected_price(kind, known, odds) }
  F64(own + 1) * expected_price(kind, known + 1, odds) - before
}

// The chance of ending up buried, for each copy whose fate is open, but for the one to be picked.
fn burial_chances(sight: Sight, kind: Kind) -> List<F64> {
  proved require is_real(sight) and sight.hand.has(kind)
  claim never panics
  claim sight.picks.count(pick => pick.kind == kind) + 1 + result.size == kind.copies

  var chances = List.filled(sight.hand.count(thing => thing == kind) - 1, usual_burial_chance)
  pools = pools_of(sight)
  for done, pool in pools {
    invariant chances.size
      == copies_of(kind, sight.hand) - 1 + pools[..done].sum(other => copies_of(kind, other.things))

    if pool.count(kind) > 0 { chances.grow_by(pool.count(kind), burial_chance(pool)) }
  }

  chances
}

fn burial_chance(pool: Pool) -> F64 {
  already = F64(pool.buried) / F64(pool.things.size)
  already + (1.0 - already) * usual_burial_chance
}

// Item n of the result is the chance that exactly n of these independent events happen.
fn odds_of_each_count(chances: [F64]) -> List<F64> {
  claim result.size == chances.size + 1

  var odds: List<F64> = [1.0]
  for chance in chances {
    odds.push(0.0)
    for n in reverse 1..odds.size { odds[n] = odds[n] * (1.0 - chance) + odds[n - 1] * chance }
    odds[0] *= 1.0 - chance
  }

  odds
}

fn expected_price(kind: Kind, surely_buried: Int, odds: [F64]) -> F64 {
  var expected = 0.0
  for more, chance in odds {
    expected += chance * F64(price_with(kind, surely_buried + more))
  }

  expected
}

expect odds_of_each_count([0.5, 0.25]) == [0.375, 0.5, 0.125]
expect expected_price(:skate, 1, [0.5, 0.5]) == 100.0
