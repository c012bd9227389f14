// The sentence that says who won.
import unicode

import ../rules/calendar { Seat }
import ../rules/seating { Seating }

pub fn verdict(seats: [Seat], seating: Seating) -> Text {
  if seats == [:you] and not seating.has_friends() {
    return "You knew what was worth keeping. You win!"
  }

  names = seats.map(seat => seating.name_of(seat))
  if names is [winner] {
    verb = if unicode.name_key(winner) == "you" { "win" } else { "wins" }
    return "{winner} {verb}, fifty years on."
  }

  "{names[..names.size - 1].join(", ")} and {names[names.size - 1]} share the win."
}

expect verdict([:you], :for_one) == "You knew what was worth keeping. You win!"
expect verdict([:you, :otis], :for_one) == "You and Otis share the win."
