// What the museum puts on show.
import ./calendar { Seat }
import ./game { Game, Pick }
import ./scores { due_to, final_price, points, total, worth }
import ./things { Kind }

// One glass case. `lenders` has an entry for each survivor, so a neighbor may be in it twice.
pub data Exhibit { key kind: Kind, enjoyed: Int, lenders: List<Seat>, price: Int? }

// A case for each kind, from those with no survivors up to the dearest.
pub fn exhibits(game: Game) -> List<Exhibit> {
  claim never panics
  claim is_permutation(result, Kind.all.map(kind => exhibit_of(game, kind)))
  claim is_permutation(result.map(exhibit => exhibit.kind), Kind.all)
  claim every exhibit in result { is_true_of(exhibit, game) }
  claim every i in 1..result.size {
    if result[i - 1].price is some(cheaper) {
      result[i].price is some(dearer) and cheaper <= dearer
    }
  }

  Kind.all.map(kind => exhibit_of(game, kind)).sorted_by(exhibit => exhibit.rank())
}

fn exhibit_of(game: Game, kind: Kind) -> Exhibit {
  claim result.kind == kind and is_true_of(result, game)

  survivors = game.picks.filter(pick => pick.kind == kind and pick.fate == :buried)
  Exhibit {
    kind,
    enjoyed: game.count(kind, :enjoyed),
    lenders: survivors.map(pick => pick.seat),
    price: final_price(game, kind),
  }
}

// A case has its kind's counts, and names each neighbor once for each copy that they buried. The
// sum on its label comes out at the price on its tag.
spec fn is_true_of(exhibit: Exhibit, game: Game) -> Bool {
  Exhibit { kind, enjoyed, lenders, price } = exhibit
  enjoyed == game.count(kind, :enjoyed)
    and lenders.size == game.count(kind, :buried)
    and price == (if lenders.is_empty() { none } else { some(50 * enjoyed / lenders.size) })
    and every seat: Seat {
      lenders.count(lender => lender == seat) == buried_by(seat, kind, game.picks)
    }
}

spec fn buried_by(seat: Seat, kind: Kind, picks: [Pick]) -> Int {
  picks.count(pick => pick.seat == seat and pick.kind == kind and pick.fate == :buried)
}

fn Exhibit.rank(self) -> Int { @price else -1 }

// What a neighbor is paid for their survivors in these cases.
pub fn paid_to(seat: Seat, cases: [Exhibit]) -> Int {
  cases.sum(exhibit => exhibit.lenders.count(lender => lender == seat) * (exhibit.price else 0))
}

// What a neighbor's survivors of one kind earn.
spec fn share_of(seat: Seat, kind: Kind, game: Game) -> Int {
  game.picks.sum(pick => part_of(pick, seat, kind, game))
}

spec fn part_of(pick: Pick, seat: Seat, kind: Kind, game: Game) -> Int {
  if pick.seat == seat and pick.kind == kind and pick.fate == :buried {
    worth(kind, game)
  } else {
    0
  }
}

// As the cases are unveiled, each neighbor has been paid for their survivors of just those kinds.
pub proof fn the_cases_pay_for_their_kinds(game: Game, seat: Seat, cases: [Exhibit]) {
  require every exhibit in cases { is_true_of(exhibit, game) }
  claim if paid_to(seat, cases) returns paid {
    paid == cases.sum(exhibit => share_of(seat, exhibit.kind, game))
  }

  prove every exhibit in cases {
    exhibit.lenders.count(lender => lender == seat) * (exhibit.price else 0)
      == share_of(seat, exhibit.kind, game)
  } by {
    prove (exhibit.price else 0) == worth(exhibit.kind, game)
    prove every n in 0..=game.picks.size {
      game.picks[..n].sum(pick => part_of(pick, seat, exhibit.kind, game))
        == buried_by(seat, exhibit.kind, game.picks[..n]) * worth(exhibit.kind, game)
    }
  }
}

// Once every case is unveiled, the museum has paid each neighbor just what their capsule scores.
pub proof fn the_cases_pay_the_scores(game: Game, seat: Seat) {
  spec cases = exhibits(game)
  claim paid_to(seat, cases) == points(game, seat, :buried)
  claim points(game, seat, :enjoyed) + paid_to(seat, cases) == total(game, seat)

  the_cases_pay_for_their_kinds(game, seat, cases)
  the_shares_add_up(game, seat, cases.map(exhibit => exhibit.kind))
  prove game.picks.sum(pick => part_of(pick, seat, pick.kind, game))
    == due_to(seat, :buried, game.picks, game)
}

proof fn the_shares_add_up(game: Game, seat: Seat, kinds: [Kind]) {
  require is_permutation(kinds, Kind.all)
  claim kinds.sum(kind => share_of(seat, kind, game))
    == game.picks.sum(pick => part_of(pick, seat, pick.kind, game))

  sum_by_rows_or_columns(
    Kind.all,
    game.picks,
    (kind, pick) => part_of(pick, seat, kind, game),
    kind => share_of(seat, kind, game),
    pick => part_of(pick, seat, pick.kind, game),
  )
}
