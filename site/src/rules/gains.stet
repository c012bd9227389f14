// What each burial added to its owner's total.
import ./game { Game, Pick }
import ./price { price }
import ./scores { earnings }

// `price_then` is what the thing would have fetched if its owner had buried no later copy, and
// `spoiled` is what it took off the price of their earlier ones.
pub data Gain { price_then: Int, spoiled: Int, passed_up: Int }

pub fn Gain.points(self) -> Int { @price_then - @spoiled - @passed_up }

pub fn gain_from(game: Game, burial: Pick) -> Gain {
  require game.picks.has(burial) and burial.fate == :buried

  earlier = game.picks.count(pick => is_like(pick, burial) and pick.turn < burial.turn)
  later = game.picks.count(pick => is_like(pick, burial) and pick.turn > burial.turn)
  enjoyed = game.count(burial.kind, :enjoyed) + later
  buried = game.count(burial.kind, :buried) - later
  price_then = price(enjoyed, buried)
  Gain {
    price_then,
    spoiled: if earlier == 0 { 0 } else { earlier * (price(enjoyed + 1, buried - 1) - price_then) },
    passed_up: earnings(game, Pick { ..burial, fate: :enjoyed }),
  }
}

// Whether the same neighbor buried the same kind of thing.
fn is_like(pick: Pick, burial: Pick) -> Bool {
  pick.seat == burial.seat and pick.kind == burial.kind and pick.fate == :buried
}
