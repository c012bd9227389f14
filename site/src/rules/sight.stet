// What one neighbor is allowed to know. Whoever is given a Sight can't reach the game behind it.
import ./calendar { Seat }
import ./things { Fate, Kind }

// A pick, as it looks from one seat. `kind` is none for a secret burial, and `pack` is none
// unless the pick was that seat's own.
pub data SeenPick { turn: Int, seat: Seat, fate: Fate, kind: Kind?, pack: List<Kind>? }

pub data Sight { seat: Seat, turn: Int, hand: List<Kind>, craze: Kind, picks: List<SeenPick> }

// What's in a neighbor's capsule, oldest first, with none for each thing that's a secret.
pub fn capsule_in(picks: [SeenPick], seat: Seat) -> List<Kind?> {
  picks.filter(pick => pick.seat == seat and pick.fate == :buried).map(pick => pick.kind)
}

pub fn Sight.capsule(self, seat: Seat) -> List<Kind?> { capsule_in(@picks, seat) }
