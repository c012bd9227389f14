// Which seats are people, and what everyone is called.
import json { Json }
import unicode

import ./calendar { Seat, seat_count }

pub const longest_name = 12

// Each seat's name from left to right, with none for the computer. The first seat is always a
// person. A save with any other names can't be read.
pub type Names = List<Text?>
  where it.size == seat_count
    and it[0] is not none
    and are_friends(people_in(it))
    and fault_in(it) is none

pub type Seating = for_one | with_friends(Names)
pub Seating is Json

pub type NameFault = blank(Seat) | too_long(Seat) | taken(Seat)

// A game is among friends unless the first seat is its only person. Nothing else decides that.
pub fn are_friends(people: [Seat]) -> Bool { people != [:you] }

pub fn people_in(names: [Text?]) -> List<Seat> {
  require names.size == seat_count

  Seat.all.filter(seat => names[Int(seat)] is not none)
}

// What's wrong with the leftmost name that can't be used, if there is one.
pub fn fault_in(names: [Text?]) -> NameFault? {
  require names.size == seat_count

  for seat in Seat.all {
    name = names[Int(seat)] else continue
    length = unicode.grapheme_count(unicode.trim(name))
    if length == 0 { return :blank(seat) }
    if length > longest_name { return :too_long(seat) }
    for other in Seat.all {
      is_same = unicode.name_key(names[Int(other)] else other.label) == unicode.name_key(name)
      if is_same and other != seat { return :taken(seat) }
    }
  }

  none
}

// `names` is what was typed for each person. With just one of them, it isn't used.
pub fn seating_for(names: [Text?]) -> Seating fails NameFault {
  require names.size == seat_count and names[0] is not none

  if not are_friends(people_in(names)) { return :for_one }
  trimmed = names.map(name => name.map(typed => "{unicode.trim(typed)}"))
  if fault_in(trimmed) is some(fault) { fail fault }
  :with_friends(trimmed)
}

pub fn Seating.is_person(self, seat: Seat) -> Bool {
  match self {
    :for_one => seat == :you
    :with_friends(names) => names[Int(seat)] is not none
  }
}

// From left to right.
pub fn Seating.people(self) -> List<Seat> {
  claim result.has(:you) and (result == [:you]) == (self == :for_one)
  claim if self is :with_friends(names) {
    every seat: Seat { result.has(seat) == (names[Int(seat)] is not none) }
  }

  Seat.all.filter(seat => @is_person(seat))
}

pub fn Seating.has_friends(self) -> Bool {
  claim result == (self != :for_one)

  are_friends(@people())
}

pub fn Seating.name_of(self, seat: Seat) -> Text {
  if self is :with_friends(names) and names[Int(seat)] is some(name) { name } else { seat.label }
}

// Names pass just if each person's has 1 to 12 characters, and no other seat is called the same.
pub proof fn the_rules_for_names(names: [Text?]) {
  require names.size == seat_count
  claim if fault_in(names) returns fault {
    (fault is none) == every seat: Seat {
      if names[Int(seat)] is some(name) {
        1 <= unicode.grapheme_count(unicode.trim(name)) <= 12 and every other: Seat {
          other == seat
            or unicode.name_key(names[Int(other)] else other.label) != unicode.name_key(name)
        }
      }
    }
  }
}
