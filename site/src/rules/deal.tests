// The sum is Pearson's chi-squared. A fair shuffle gives about 880 for the packs and 44 for the
// crazes, and each limit is about four standard deviations above that.
test "no kind favors a place in the deal, or a season's craze" {
  set_time_limit(120s)
  deals = List.filled_by(4000, i => Deal(1 + i * 25))
  var in_packs = 0.0, in_crazes = 0.0
  for kind in Kind.all {
    for place in 0..pack_count * pack_size {
      found = deals.count(deal => deal.packs[place / pack_size][place % pack_size] == kind)
      in_packs += surprise(found, F64(deals.size * kind.copies) / 80.0)
    }

    for season in Season.all {
      in_crazes += surprise(deals.count(deal => deal.craze(season) == kind), F64(deals.size) / 12.0)
    }
  }

  expect in_packs < 1050.0 and in_crazes < 82.0
}

fn surprise(found: Int, expected: F64) -> F64 {
  (F64(found) - expected) * (F64(found) - expected) / expected
}

test "a typed number is a deal's from 1 to 99999, and a blank asks for none" {
  expect read_deal_number(each("1", " 1 ", "+1", "001")) == 1
  expect read_deal_number("99999") == 99_999
  expect read_deal_number(each("", "  ")) is none
  expect read_deal_number(each("0", "-7", "100000", "7.0", "1 2", "seven")) fails NotADealNumber {}
}
