// Why a gain can be worked out from two prices, and why the gains add up.
part of gains

proof fn only_its_own_kind_changes(game: Game, burial: Pick) {
  require game.picks.has(burial) and burial.fate == :buried

  spec earlier = game.picks.count(pick => is_like(pick, burial) and pick.turn < burial.turn)
  spec with_it = price_if(burial.kind, game, burial, burial.turn + 1)
  spec without = price_if(burial.kind, game, burial, burial.turn)
  claim added_by(burial, game) == with_it - earlier * (without - with_it) - joy_from(burial, game)

  spec at = burial.turn * 4 + Int(burial.seat)
  prove game.picks[at] == burial
  prove every kind: Kind {
    kind == burial.kind
      or price_if(kind, game, burial, burial.turn + 1) == price_if(kind, game, burial, burial.turn)
  }

  prove every n in 0..=game.picks.size {
    game.picks[..n].sum(pick => due_if(pick, game, burial, burial.turn + 1))
        - game.picks[..n].sum(pick => due_if(pick, game, burial, burial.turn))
      == (if at < n { with_it - joy_from(burial, game) } else { 0 })
        - game.picks[..n].count(pick => is_like(pick, burial) and pick.turn < burial.turn)
          * (without - with_it)
  }
}

// A kind's price if this many fewer had been buried.
spec fn price_less(fewer: Int, kind: Kind, game: Game) -> Int {
  opaque

  enjoyed = game.count(kind, :enjoyed) + fewer
  buried = game.count(kind, :buried) - fewer
  if buried == 0 { 0 } else { 50 * enjoyed / buried }
}

proof fn the_two_prices(game: Game, burial: Pick) {
  require game.picks.has(burial) and burial.fate == :buried

  spec earlier = game.picks.count(pick => is_like(pick, burial) and pick.turn < burial.turn)
  spec later = game.picks.count(pick => is_like(pick, burial) and pick.turn > burial.turn)
  claim earlier + 1 + later
    == game.picks.count(pick => is_like(pick, burial))
    <= game.count(burial.kind, :buried)
  claim price_if(burial.kind, game, burial, burial.turn + 1) == price_less(later, burial.kind, game)
  claim price_if(burial.kind, game, burial, burial.turn) == price_less(later + 1, burial.kind, game)

  spec at = burial.turn * 4 + Int(burial.seat)
  prove game.picks[at] == burial
  prove every n in 0..=game.picks.size {
    game.picks[..n].count(pick => is_like(pick, burial) and pick.turn == burial.turn) == Int(at < n)
  }

  prove game.picks.count(pick => is_like(pick, burial) and pick.turn >= burial.turn) == later + 1
  prove game.picks.count(pick => is_like(pick, burial) and pick.turn >= burial.turn + 1) == later
  price_from(game, burial, burial.turn)
  price_from(game, burial, burial.turn + 1)
}

proof fn price_from(game: Game, burial: Pick, from: Int) {
  spec fewer = game.picks.count(pick => is_like(pick, burial) and pick.turn >= from)
  claim price_if(burial.kind, game, burial, from) == price_less(fewer, burial.kind, game)

  prove game.picks.count(pick => pick.kind == burial.kind and is_buried_if(pick, burial, from))
    == game.count(burial.kind, :buried) - fewer
  prove game.picks.count(pick => pick.kind == burial.kind and not is_buried_if(pick, burial, from))
    == game.count(burial.kind, :enjoyed) + fewer
}

spec fn is_burial_of(pick: Pick, seat: Seat, kind: Kind) -> Bool {
  pick.seat == seat and pick.kind == kind and pick.fate == :buried
}

// How much a burial's gain is over its price less the points passed up.
spec fn surplus_of(pick: Pick, seat: Seat, kind: Kind, game: Game) -> Int {
  if is_burial_of(pick, seat, kind) {
    added_by(pick, game) + joy_from(pick, game) - worth(kind, game)
  } else {
    0
  }
}

proof fn one_kind_adds_up(game: Game, seat: Seat, kind: Kind) {
  claim game.picks.sum(pick => surplus_of(pick, seat, kind, game)) == 0

  the_surplus_so_far(game, seat, kind, game.picks.size)

  // At the end no copy is still to come, so nothing is left to take off.
  prove price_less(0, kind, game) == worth(kind, game)
}

// The surplus of the first few copies is just what the later ones will take off their price.
proof fn the_surplus_so_far(game: Game, seat: Seat, kind: Kind, done: Int) {
  require 0 <= done <= game.picks.size

  spec so_far = game.picks[..done].count(pick => is_burial_of(pick, seat, kind))
  spec to_come = game.picks.count(pick => is_burial_of(pick, seat, kind)) - so_far
  claim game.picks[..done].sum(pick => surplus_of(pick, seat, kind, game))
    == so_far * (price_less(to_come, kind, game) - worth(kind, game))

  if done == 0 { return }
  the_surplus_so_far(game, seat, kind, done - 1)
  burial = game.picks[done - 1]
  if is_burial_of(burial, seat, kind) {
    only_its_own_kind_changes(game, burial)
    the_two_prices(game, burial)
    prove every n in 0..=game.picks.size {
      game.picks[..n].count(pick => is_like(pick, burial) and pick.turn < burial.turn)
        == game.picks[..min(n, done - 1)].count(pick => is_burial_of(pick, seat, kind))
    }

    prove game.picks.count(pick => is_like(pick, burial) and pick.turn > burial.turn) == to_come
  }
}
