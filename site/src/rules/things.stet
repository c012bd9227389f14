// The ordinary things that go around the street.
import json { Json }

// No kind of thing has more copies than this.
pub const most_copies = 10

// `copies` is how many are dealt in a year, and `joy` is the points for enjoying one.
pub table Kind | label: Str       | plural: Str       | copies: Int | joy: Int {
  ticket_stub  | "Ticket stub"    | "ticket stubs"    | 10          | 110
  comic        | "Comic book"     | "comic books"     | 9           | 130
  lunch_box    | "Lunch box"      | "lunch boxes"     | 9           | 100
  ball_card    | "Baseball card"  | "baseball cards"  | 8           | 80
  mixtape      | "Mixtape"        | "mixtapes"        | 8           | 120
  soda         | "Orange soda"    | "orange sodas"    | 7           | 90
  yo_yo        | "Yo-yo"          | "yo-yos"          | 6           | 70
  snapshot     | "Snapshot"       | "snapshots"       | 5           | 60
  robot        | "Tin robot"      | "tin robots"      | 5           | 120
  plate        | "Souvenir plate" | "souvenir plates" | 5           | 30
  skate        | "Roller skate"   | "roller skates"   | 4           | 140
  teddy        | "Teddy bear"     | "teddy bears"     | 4           | 80
}

pub Kind is Json

claim every kind: Kind { 2 <= kind.copies <= most_copies and kind.joy > 0 }

// What becomes of a thing that someone picks. There's no third way.
pub type Fate = enjoyed | buried
pub Fate is Json

// The extra points for enjoying a thing while it's the season's craze.
pub const craze_bonus = 50

pub fn joy_of(kind: Kind, craze: Kind) -> Int {
  claim result == if kind == craze { kind.joy + 50 } else { kind.joy }

  kind.joy + if kind == craze { craze_bonus } else { 0 }
}

pub spec fn copies_of(kind: Kind, things: [Kind]) -> Int { things.count(thing => thing == kind) }

// Every copy of every kind, in the table's order.
pub fn all_things() -> List<Kind> {
  claim result.size == 80
  claim every kind: Kind { result.count(thing => thing == kind) == kind.copies }

  Kind.all.flat_map(kind => List.filled(kind.copies, kind))
}

expect joy_of(:yo_yo, :yo_yo) == 120 and joy_of(:yo_yo, :comic) == 70
