// What the museum puts on show.
import ./calendar { Seat }
import ./game { Game }
import ./scores { final_price }
import ./things { Kind }

// One glass case. `lenders` has an entry for each survivor, so a neighbor may be in it twice.
pub data Exhibit { key kind: Kind, enjoyed: Int, lenders: List<Seat>, price: Int? }

// A case for each kind, from those with no survivors up to the dearest.
pub fn exhibits(game: Game) -> List<Exhibit> {
  claim is_permutation(result, Kind.all.map(kind => exhibit_of(game, kind)))
  claim every i in 1..result.size { result[i - 1].rank() <= result[i].rank() }

  Kind.all.map(kind => exhibit_of(game, kind)).sorted_by(exhibit => exhibit.rank())
}

fn exhibit_of(game: Game, kind: Kind) -> Exhibit {
  claim result.kind == kind and result.enjoyed == game.count(kind, :enjoyed)
  claim result.lenders.size == game.count(kind, :buried)

  // The sum on a case's label comes out at the price on its tag.
  claim result.price
    == if result.lenders.is_empty() {
      none
    } else {
      some(50 * result.enjoyed / result.lenders.size)
    }

  survivors = game.picks.filter(pick => pick.kind == kind and pick.fate == :buried)
  Exhibit {
    kind,
    enjoyed: game.count(kind, :enjoyed),
    lenders: survivors.map(pick => pick.seat),
    price: final_price(game, kind),
  }
}

fn Exhibit.rank(self) -> Int { @price else -1 }

// What a neighbor is paid for their survivors in these cases.
pub fn paid_to(seat: Seat, cases: [Exhibit]) -> Int {
  cases.sum(exhibit => exhibit.lenders.count(lender => lender == seat) * (exhibit.price else 0))
}
