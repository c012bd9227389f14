// A neighbor's notebook, which accounts for every copy of each kind as far as they can.
import ./calendar { Seat }
import ./deal { copies_in }
import ./game { Game, goes_on_from, nothing_is_left_over }
import ./pools { are_true, no_room_for, pools_of, secret_copies }
import ./price { price_with }
import ./scores { earnings }
import ./secrets { is_real, is_sight_of, sight_of }
import ./sight { Sight }
import ./things { Kind }

pub data Note {
  key kind: Kind,
  enjoyed: Int,
  // These are in the neighbor's own capsule.
  own: Int,
  // These are in other capsules. They were dug up, or there's nowhere else that they could be.
  elsewhere: Int,
}

pub fn note_on(sight: Sight, kind: Kind) -> Note {
  proved require is_real(sight)
  claim never panics
  claim result.kind == kind
  claim every game: Game {
    if is_sight_of(sight, game) { is_true_note(result, game, sight.seat) }
  }

  picks = sight.picks.filter(pick => pick.kind == kind)
  dug_up = picks.count(pick => pick.fate == :buried and pick.seat != sight.seat)
  pools = pools_of(sight)
  prove every pool in pools {
    -2000 <= pool.buried <= 80 and 0 <= no_room_for(kind, pool) <= 80
  }

  var deduced = 0
  for done, pool in pools {
    invariant deduced == pools[..done].sum(other => no_room_for(kind, other))
      and 0 <= deduced <= 80 * done

    deduced += pool.surely_buried(kind)
  }

  note = Note {
    kind,
    enjoyed: picks.count(pick => pick.fate == :enjoyed),
    own: picks.count(pick => pick.fate == :buried and pick.seat == sight.seat),
    elsewhere: dug_up + deduced,
  }

  prove note.elsewhere == dug_up + pools.sum(pool => no_room_for(kind, pool))
  prove every game: Game {
    if is_sight_of(sight, game) { is_true_note(note, game, sight.seat) }
  } by {
    prove are_true(pools, kind, sight, game)
    what_is_named_is_true(sight, game, kind)
  }

  note
}

// A note has the exact counts of what was enjoyed and of what its writer buried. Of the others'
// burials, it has every one that was dug up and none that didn't happen, and at the end it has all.
spec fn is_true_note(note: Note, game: Game, writer: Seat) -> Bool {
  own = game.picks.count(
    pick => pick.kind == note.kind and pick.fate == :buried and pick.seat == writer
  )
  by_others = game.count(note.kind, :buried) - own
  dug_up = by_others - secret_copies(note.kind, game, writer)
  note.enjoyed == game.count(note.kind, :enjoyed)
    and note.own == own
    and 0 <= dug_up <= note.elsewhere <= by_others
    and if game.is_over() { note.elsewhere == by_others }
}

pub fn Note.buried(self) -> Int { @own + @elsewhere }

// The copies that are still in packs, or were buried out of sight.
pub fn Note.unknown(self) -> Int { @kind.copies - @enjoyed - @buried() }

// The numbers of survivors that the notes allow, if one more copy is buried now.
pub fn Note.fewest_survivors(self) -> Int { @buried() + 1 }
pub fn Note.most_survivors(self) -> Int { @kind.copies - @enjoyed }

pub fn Note.allows(self, survivors: Int) -> Bool {
  claim result == (@own + @elsewhere < survivors <= @kind.copies - @enjoyed)

  @fewest_survivors() <= survivors <= @most_survivors()
}

// The Bury button's range starts at the price if every unknown copy ends up buried.
pub fn Note.lowest_price(self) -> Int {
  claim result == 50 * @enjoyed / (@kind.copies - @enjoyed)

  price_with(@kind, @most_survivors())
}

// It ends at the price if just one of them does.
pub fn Note.highest_price(self) -> Int {
  spec buried = @own + @elsewhere + 1
  claim result == 50 * (@kind.copies - buried) / buried

  price_with(@kind, @fewest_survivors())
}

// The most that burying another copy could fetch, or none if there's no copy left to bury.
pub fn Note.best_price(self) -> Int? {
  claim (result is none) == (@enjoyed + @own + @elsewhere == @kind.copies)

  if @unknown() == 0 { none } else { @highest_price() }
}

// Each copy is either noted or unknown. The unknown ones are those in packs, and some secrets.
pub proof fn every_copy_has_a_mark(game: Game, writer: Seat, kind: Kind) {
  spec in_packs = copies_in(game.packs, kind)
  claim if note_on(sight_of(game, writer), kind) returns note {
    note.buried() <= game.count(kind, :buried)
      and in_packs <= note.unknown() <= in_packs + secret_copies(kind, game, writer)
  }

  prove in_packs + game.count(kind, :enjoyed) + game.count(kind, :buried) == kind.copies
}

// However the year goes on, a thing that's buried from now on sells within the range that
// anyone's notes give today. Its price is on the chart, on a bar that isn't ruled out.
pub proof fn a_burial_sells_within_its_range(today: Game, end: Game, writer: Seat, at: Int) {
  require goes_on_from(end, today) and end.is_over() and today.picks.size <= at < end.picks.size

  spec burial = end.picks[at]

  require burial.fate == :buried

  spec survivors = end.count(burial.kind, :buried)
  claim if note_on(sight_of(today, writer), burial.kind) returns note {
    note.lowest_price() <= earnings(end, burial) <= note.highest_price()
      and note.best_price() == note.highest_price()
      and note.allows(survivors)
      and price_with(burial.kind, survivors) == earnings(end, burial)
  }

  nothing_is_left_over(end, burial.kind)
  every_copy_has_a_mark(today, writer, burial.kind)
  prove end.picks == today.picks + end.picks[today.picks.size..]
  prove survivors > today.count(burial.kind, :buried)
  prove end.count(burial.kind, :enjoyed) >= today.count(burial.kind, :enjoyed)
  prove every fewer in 1..=survivors {
    price_with(burial.kind, fewer) >= price_with(burial.kind, survivors)
  }

  prove every more in survivors..=burial.kind.copies {
    price_with(burial.kind, more) <= price_with(burial.kind, survivors)
  }
}

proof fn what_is_named_is_true(sight: Sight, game: Game, kind: Kind) {
  require is_sight_of(sight, game)

  spec named = sight.picks.filter(pick => pick.kind == kind)
  spec own =
    game.picks.count(pick => pick.kind == kind and pick.fate == :buried and pick.seat == sight.seat)
  claim named.count(pick => pick.fate == :enjoyed) == game.count(kind, :enjoyed)
  claim named.count(pick => pick.fate == :buried and pick.seat == sight.seat) == own
  claim named.count(pick => pick.fate == :buried and pick.seat != sight.seat)
    == game.count(kind, :buried) - own - secret_copies(kind, game, sight.seat)
}
