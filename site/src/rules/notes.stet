// A neighbor's notebook, which accounts for every copy of each kind as far as they can.
import ./pools { pools_of }
import ./price { price }
import ./sight { Sight }
import ./things { Kind }

pub data Note {
  key kind: Kind,
  enjoyed: Int,
  // These are in the neighbor's own capsule.
  own: Int,
  // These are in other capsules. They were dug up, or there's nowhere else that they could be.
  elsewhere: Int,
}

pub fn note_on(sight: Sight, kind: Kind) -> Note {
  picks = sight.picks.filter(pick => pick.kind == kind)
  dug_up = picks.count(pick => pick.fate == :buried and pick.seat != sight.seat)
  Note {
    kind,
    enjoyed: picks.count(pick => pick.fate == :enjoyed),
    own: picks.count(pick => pick.fate == :buried and pick.seat == sight.seat),
    elsewhere: dug_up + pools_of(sight).sum(pool => pool.surely_buried(kind)),
  }
}

pub fn Note.buried(self) -> Int { @own + @elsewhere }

// The copies that are still in packs, or were buried out of sight.
pub fn Note.unknown(self) -> Int { @kind.copies - @enjoyed - @buried() }

// The numbers of survivors that the notes allow, if one more copy is buried now.
pub fn Note.fewest_survivors(self) -> Int { @buried() + 1 }
pub fn Note.most_survivors(self) -> Int { @kind.copies - @enjoyed }

// Whatever isn't buried is enjoyed by the end of the year, so one count settles the price.
pub fn price_with(kind: Kind, survivors: Int) -> Int { price(kind.copies - survivors, survivors) }

// The most that burying another copy could fetch, or none if there's no copy left to bury.
pub fn Note.best_price(self) -> Int? {
  if @unknown() == 0 { none } else { price_with(@kind, @fewest_survivors()) }
}
