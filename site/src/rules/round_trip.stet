// What became of the things that are gone from the pack that comes back. It's worked out from a
// Sight, so it tells a neighbor nothing that they couldn't work out for themselves.
import ./calendar { Seat, pack_held, pack_size, seat_count }
import ./secrets { is_real }
import ./sight { SeenPick, Sight }
import ./things { Fate, Kind }

// One neighbor's pick from the pack. `things` is just the thing that they took, if that can be
// told. Otherwise it's every copy that was buried from the pack in secret, and they took one.
pub data Stop { key seat: Seat, fate: Fate, things: List<Kind> }

// The other neighbors' picks, in the order in which the pack reached them. There are none unless
// it's a season's last turn.
pub fn round_trip(sight: Sight) -> List<Stop> {
  proved require is_real(sight)

  if sight.turn % pack_size != pack_size - 1 { return [] }
  held = pack_held(sight.turn, sight.seat)
  picks = sight.picks.filter(pick => pack_held(pick.turn, pick.seat) == held)
  opening = sight.picks[(sight.turn + 1 - pack_size) * seat_count + Int(sight.seat)]
  secrets = unaccounted_for(opening.pack else panic("that was their own pick"), picks, sight.hand)
  picks.filter(pick => pick.seat != sight.seat).map(pick => stop_for(pick, secrets))
}

// These come in the order of the table of kinds, which says nothing of who took which.
fn unaccounted_for(dealt: [Kind], picks: [SeenPick], left: [Kind]) -> List<Kind> {
  Kind.all.flat_map(kind => {
    named = picks.count(pick => pick.kind == kind) + left.count(thing => thing == kind)
    List.filled(dealt.count(thing => thing == kind) - named, kind)
  })
}

fn stop_for(pick: SeenPick, secrets: [Kind]) -> Stop {
  things: List<Kind> = if pick.kind is some(kind) {
    [kind]
  } else if secrets.all(secret => secret == secrets[0]) {
    [secrets[0]]
  } else {
    secrets
  }

  Stop { seat: pick.seat, fate: pick.fate, things }
}
