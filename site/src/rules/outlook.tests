import ./deal { Deal }
import ./game { Choice }

// Four people bury the first thing in their pack, except that Otis takes the one at `position`.
// Then it's back to the first seat, for the last choice of the second pick.
fn after_otis_buries(position: Int) -> Draft {
  var draft = Draft(Deal(7), Seat.all)
  for done in 0..7 {
    seat = draft.chooser() else panic("the year has just begun")
    at = if seat == :otis and done < 4 { position } else { 0 }
    expect draft.choose(Choice { kind: draft.game.hand(seat)[at], fate: :buried })
  }

  draft
}

test "two games that differ in a secret have the same outlook, until you dig that secret up" {
  var one = after_otis_buries(0), other = after_otis_buries(1)
  expect one.game.picks != other.game.picks and one.choices != other.choices
  expect outlook_of(one, :you).desk is not none and outlook_of(one, :you) == outlook_of(other, :you)

  seat = each(Seat.rosa, Seat.otis)
  expect one.dig_up(seat) and other.dig_up(seat)
  expect (outlook_of(one, :you) == outlook_of(other, :you)) == (seat == :rosa)
}

test "anyone but the chooser gets a cover, which names no burial and shows no dig" {
  holder: Seat? = each(none, :rosa, :otis)
  var draft = after_otis_buries(0)
  covered = outlook_of(draft, holder)
  expect covered.cover == Seat.you and covered.desk is none
  expect Seat.all.all(seat => covered.capsule(seat) == [none])
  expect draft.dig_up(:otis) and outlook_of(draft, holder) == covered
}
