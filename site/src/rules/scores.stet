// What each pick earns, and who wins.
import ./calendar { Seat, season_of }
import ./game { Game, Pick }
import ./price { price }
import ./things { Fate, Kind, joy_of }

// The museum's price for one survivor, or none if nobody buried this kind.
pub fn final_price(game: Game, kind: Kind) -> Int? {
  spec enjoyed = game.picks.count(pick => pick.kind == kind and pick.fate == :enjoyed)
  spec buried = game.picks.count(pick => pick.kind == kind and pick.fate == :buried)
  claim result == if buried == 0 { none } else { some(50 * enjoyed / buried) }

  survivors = game.count(kind, :buried)
  if survivors == 0 { none } else { price(game.count(kind, :enjoyed), survivors) }
}

// The same price for proofs, with 0 for a kind that nobody buried.
pub spec fn worth(kind: Kind, game: Game) -> Int {
  opaque

  claim result >= 0

  enjoyed = game.picks.count(pick => pick.kind == kind and pick.fate == :enjoyed)
  buried = game.picks.count(pick => pick.kind == kind and pick.fate == :buried)
  if buried == 0 { 0 } else { 50 * enjoyed / buried }
}

// What `earnings` gives, in a form that can't panic.
pub spec fn due_for(pick: Pick, game: Game) -> Int {
  if pick.fate == :buried { return worth(pick.kind, game) }
  pick.kind.joy + if pick.kind == game.deal.crazes[pick.turn / 5] { 50 } else { 0 }
}

pub spec fn due_to(seat: Seat, fate: Fate, picks: [Pick], game: Game) -> Int {
  picks.sum(pick => if pick.seat == seat and pick.fate == fate { due_for(pick, game) } else { 0 })
}

// A pick earns its joy or its price, and never both. A dollar counts as a point.
pub fn earnings(game: Game, pick: Pick) -> Int {
  spec is_craze = pick.kind == game.deal.crazes[pick.turn / 5]
  claim if pick.fate == :enjoyed {
    result == pick.kind.joy + if is_craze { 50 } else { 0 }
  }

  claim if pick.fate == :buried and game.picks.has(pick) { final_price(game, pick.kind) == result }
  claim result == due_for(pick, game)
  claim result >= 0

  match pick.fate {
    :enjoyed => joy_of(pick.kind, game.deal.craze(season_of(pick.turn)))
    :buried => final_price(game, pick.kind) else panic("the pick is from another game")
  }
}

// What a neighbor's picks earn by one of the two fates.
pub fn points(game: Game, seat: Seat, fate: Fate) -> Int {
  claim never panics
  claim result == due_to(seat, fate, game.picks, game)

  game.picks
    .filter(pick => pick.seat == seat and pick.fate == fate)
    .sum(pick => earnings(game, pick))
}

pub fn total(game: Game, seat: Seat) -> Int {
  claim never panics
  claim result == game.picks.sum(pick => if pick.seat == seat { earnings(game, pick) } else { 0 })

  points(game, seat, :enjoyed) + points(game, seat, :buried)
}

// Everyone who has the highest total, so a tie is shared.
pub fn winners(game: Game) -> List<Seat> {
  claim never panics
  claim every seat: Seat {
    result.has(seat) == every other: Seat { total(game, seat) >= total(game, other) }
  }

  Seat.all.filter(seat => Seat.all.all(other => total(game, seat) >= total(game, other)))
}
