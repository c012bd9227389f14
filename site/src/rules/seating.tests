import json

fn beside_otis(name: Str) -> Seating { seating_for([name, none, "Otis", none]) }

test "a name is trimmed, and the computer's seats keep their own" {
  seating = beside_otis("\u{a0} Jo Ann ")
  expect Seat.all.map(seat => seating.name_of(seat)) == ["Jo Ann", "Rosa", "Otis", "Mei"]
  expect seating.people() == [:you, :otis]
}

test "a name has 1 to 12 characters, as a person would count them" {
  letter = each("W", "é", "e\u{301}", "美", "👩‍👩‍👧")
  expect beside_otis(letter) succeeds
  expect beside_otis(" {letter.repeat(12)} ") succeeds
  expect beside_otis(letter.repeat(13)) fails NameFault.too_long(:you)
  expect beside_otis(each("", "   ", "\u{3000}")) fails NameFault.blank(:you)
}

test "no name matches another seat's, whether that's a person or the computer" {
  expect beside_otis(each(" mei ", "ROSA", "oTis")) fails NameFault.taken(:you)
  expect seating_for(["Sam", "Zoë", none, "ZOE\u{308}"]) fails NameFault.taken(:rosa)

  // A rival's name is free once a person has that seat.
  expect seating_for(["Mei", none, none, "Sam"]).name_of(:you) == "Mei"
}

test "one person needs no name, and is You" {
  seating = seating_for([each("", "Mei", "Sam"), none, none, none])
  expect seating == :for_one and seating.name_of(:you) == "You" and seating.people() == [:you]
}

test "saved seats are read just if they keep the rules" {
  pair = beside_otis("Sam")
  expect json.try_decode<Seating>(json.encode(pair)) == pair
  damaged = each(
    `["Sam",null,"Otis"]`,
    `["Sam",null,"Otis",null,null]`,
    `[null,"Rosa","Otis",null]`,
    `["Sam",null,null,null]`,
    `["",null,"Otis",null]`,
    `["Thirteen long",null,"Otis",null]`,
    `["mei",null,"Otis",null]`,
    `["Sam",null,7,null]`,
  )
  sound = `["Sam",null,"Otis",null]`
  expect json.encode(pair).contains(sound)
  expect json.try_decode<Seating>(json.encode(pair).replace(sound, damaged)) is none
}
