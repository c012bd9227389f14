// What each burial added to its owner's total.
import ./calendar { Seat, season_of }
import ./game { Game, Pick }
import ./price { price }
import ./scores { due_to, worth }
import ./things { Kind, joy_of }

part proofs/gains

// `price_then` is what the thing would have fetched if its owner had buried no later copy, and
// `spoiled` is what it took off the price of their earlier ones.
pub data Gain { price_then: Int, spoiled: Int, passed_up: Int }

pub fn Gain.points(self) -> Int { @price_then - @spoiled - @passed_up }

pub fn gain_from(game: Game, burial: Pick) -> Gain {
  require game.picks.has(burial) and burial.fate == :buried
  claim never panics
  claim result.price_then == price_if(burial.kind, game, burial, burial.turn + 1)
  claim result.passed_up == joy_from(burial, game)
  claim result.points() == added_by(burial, game)

  proof only_its_own_kind_changes(game, burial)
  proof the_two_prices(game, burial)
  earlier = game.picks.count(pick => is_like(pick, burial) and pick.turn < burial.turn)
  later = game.picks.count(pick => is_like(pick, burial) and pick.turn > burial.turn)
  enjoyed = game.count(burial.kind, :enjoyed) + later
  buried = game.count(burial.kind, :buried) - later
  price_then = price(enjoyed, buried)
  Gain {
    price_then,
    spoiled: if earlier == 0 { 0 } else { earlier * (price(enjoyed + 1, buried - 1) - price_then) },
    passed_up: joy_of(burial.kind, game.deal.craze(season_of(burial.turn))),
  }
}

// Whether the same neighbor buried the same kind of thing.
fn is_like(pick: Pick, burial: Pick) -> Bool {
  pick.seat == burial.seat and pick.kind == burial.kind and pick.fate == :buried
}

// A neighbor's gains add up to what the museum paid them, less the points that they passed up.
pub proof fn the_gains_add_up(game: Game, seat: Seat) {
  spec burials = game.picks.filter(pick => pick.seat == seat and pick.fate == :buried)
  claim burials.sum(burial => added_by(burial, game))
    == due_to(seat, :buried, game.picks, game) - burials.sum(burial => joy_from(burial, game))

  prove every kind: Kind {
    game.picks.sum(pick => surplus_of(pick, seat, kind, game)) == 0
  } by {
    one_kind_adds_up(game, seat, kind)
  }

  sum_by_rows_or_columns(
    Kind.all,
    game.picks,
    (kind, pick) => surplus_of(pick, seat, kind, game),
    kind => 0,
    pick => surplus_of(pick, seat, pick.kind, game),
  )
  prove game.picks.sum(pick => surplus_of(pick, seat, pick.kind, game)) == 0
  prove every n in 0..=game.picks.size {
    so_far = game.picks[..n].filter(pick => pick.seat == seat and pick.fate == :buried)
    game.picks[..n].sum(pick => surplus_of(pick, seat, pick.kind, game))
      == so_far.sum(burial => added_by(burial, game))
        + so_far.sum(burial => joy_from(burial, game))
        - due_to(seat, :buried, game.picks[..n], game)
  }
}

// What a burial added to its owner's total, supposing that their later copies had been enjoyed.
spec fn added_by(burial: Pick, game: Game) -> Int {
  opaque

  total_if(game, burial, burial.turn + 1) - total_if(game, burial, burial.turn)
}

// These suppose that the burial's owner had enjoyed each of their copies of its kind from turn
// `from` on, and that all other picks were the same.
spec fn total_if(game: Game, burial: Pick, from: Int) -> Int {
  game.picks.sum(pick => due_if(pick, game, burial, from))
}

spec fn due_if(pick: Pick, game: Game, burial: Pick, from: Int) -> Int {
  if pick.seat != burial.seat { return 0 }
  if is_buried_if(pick, burial, from) {
    price_if(pick.kind, game, burial, from)
  } else {
    joy_from(pick, game)
  }
}

spec fn price_if(kind: Kind, game: Game, burial: Pick, from: Int) -> Int {
  opaque

  enjoyed = game.picks.count(pick => pick.kind == kind and not is_buried_if(pick, burial, from))
  buried = game.picks.count(pick => pick.kind == kind and is_buried_if(pick, burial, from))
  if buried == 0 { 0 } else { 50 * enjoyed / buried }
}

spec fn is_buried_if(pick: Pick, burial: Pick, from: Int) -> Bool {
  pick.fate == :buried
    and not (pick.seat == burial.seat and pick.kind == burial.kind and pick.turn >= from)
}

spec fn joy_from(pick: Pick, game: Game) -> Int {
  pick.kind.joy + if pick.kind == game.deal.crazes[pick.turn / 5] { 50 } else { 0 }
}
