// Shuffles the year's things into packs, and chooses each season's craze.
import random

import ./calendar { Season, pack_count, pack_size }
import ./things { Kind, all_things }

// The same number always gives the same packs and crazes.
pub type DealNumber = Int where 1 <= it <= 99_999

pub type NotADealNumber {}

// Gives none if nothing was typed, which asks for a deal at random.
pub fn read_deal_number(typed: Str) -> DealNumber? fails NotADealNumber {
  if typed.is_blank() { return none }
  number = typed.trim().to_int() else fail NotADealNumber {}
  deal = DealNumber.of(number) else fail NotADealNumber {}
  deal
}

pub type Deal { pub readonly packs: List<List<Kind>>, pub readonly crazes: List<Kind> }
  claim @packs.size == pack_count and every pack in @packs { pack.size == pack_size }
  claim every kind: Kind { copies_in(@packs, kind) == kind.copies }
  claim @crazes.size == Season.all.size

pub spec fn copies_in(packs: [List<Kind>], kind: Kind) -> Int {
  packs.sum(pack => pack.count(thing => thing == kind))
}

pub fn Deal.new(number: DealNumber) -> Deal {
  var rng = random.new(number)
  var things = all_things()
  rng.shuffle(edit things)
  Deal { packs: into_packs(things), crazes: rng.sample(Kind.all, Season.all.size) }
}

// The kind of thing that's more fun than usual in this season.
pub fn Deal.craze(self, season: Season) -> Kind { @crazes[Int(season)] }

fn into_packs(things: [Kind]) -> List<List<Kind>> {
  require things.size == pack_count * pack_size
  claim result.size == pack_count and every pack in result { pack.size == pack_size }
  claim every kind: Kind {
    copies_in(result, kind) == things.count(thing => thing == kind)
  }

  var packs = List<List<Kind>>()
  for number in 0..pack_count {
    packs.push(things[number * pack_size..(number + 1) * pack_size])
  }

  packs
}

test "a number always gives the same deal, and the next gives another" (number: DealNumber) {
  expect Deal(number) == Deal(number)
  expect Deal(number).packs != Deal(number % 99_999 + 1).packs
}

test "each season has a different craze" (number: DealNumber) {
  deal = Deal(number)
  expect Set.of(Season.all.map(season => deal.craze(season))).size == 4
}
