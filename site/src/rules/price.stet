// The formula that prices a buried thing.
import ./things { Kind, most_copies }

// Each time a thing is enjoyed, its kind gains this many dollars: one for each year underground.
pub const dollars_per_memory = 50

// The price of one survivor, in whole dollars. The survivors share their kind's memories equally.
pub fn price(enjoyed: Int, buried: Int) -> Int {
  require 0 <= enjoyed and 1 <= buried
  claim result * buried <= 50 * enjoyed < (result + 1) * buried
  claim result >= 0

  dollars_per_memory * enjoyed / buried
}

// Whatever isn't buried is enjoyed by the end of the year, so one count settles the price.
pub fn price_with(kind: Kind, survivors: Int) -> Int { price(kind.copies - survivors, survivors) }

// Rounding could hide a difference, so these two hold just for the counts that a game can have.
pub proof fn more_enjoyed_is_worth_more(enjoyed: Int, buried: Int) {
  require 0 <= enjoyed < most_copies and 1 <= buried <= most_copies
  claim price(enjoyed + 1, buried) > price(enjoyed, buried)
}

pub proof fn fewer_survivors_are_worth_more(enjoyed: Int, buried: Int) {
  require 1 <= enjoyed and 1 <= buried and enjoyed + buried < most_copies
  claim price(enjoyed, buried) > price(enjoyed, buried + 1)
}

expect price(9, 1) == 450
expect price(6, 2) == 150
expect price(7, 3) == 116
expect price(0, 4) == 0
