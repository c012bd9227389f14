// The part of the New game dialog that says who's playing.
import ../art/people { Portrait }
import ../rules/calendar { Seat }
import ../rules/seating { NameFault, Seating, are_friends, longest_name, people_in }

pub type Player = computer | person

// One seat's row. It keeps its name while the computer has the seat.
pub data Place { key seat: Seat, player: Player, name: Text }

// The rows start as the last game's. With `seats_a_friend`, Rosa's starts as a person.
pub fn places_from(seating: Seating, seats_a_friend: Bool) -> List<Place> {
  Seat.all.map(seat => {
    is_person = seating.is_person(seat) or (seats_a_friend and seat == :rosa)
    Place {
      seat,
      player: if is_person { :person } else { :computer },
      name: if seat == :you and not seating.has_friends() { "Sam" } else { seating.name_of(seat) },
    }
  })
}

// What's typed for each person, with none for the computer.
pub fn names_in(places: [Place]) -> List<Text?> {
  places.map(place => if place.player == :person { some(place.name) } else { none })
}

pub view SeatPicker(edit places: List<Place>, name_fault: NameFault?) {
  live has_friends = are_friends(people_in(names_in(@places)))

  <fieldset>
    <legend>"Who’s playing?"</legend>
    for i, place in @places {
      <SeatRow
        place={edit @places[i]}
        has_friends={@has_friends}
        is_name_refused={name_fault.map(fault => seat_of(fault)) == place.seat}
      />
    }
  </fieldset>
  if name_fault is some(fault) { <p class="danger" role="alert">{in_words(fault)}</p> }
}

// One person plays without a name.
view SeatRow(edit place: Place, has_friends: Bool, is_name_refused: Bool) {
  live seat = @place.seat
  live title = if @seat == :you { "First seat" } else { "{@seat.label}’s seat" }

  <div class="seat">
    <Portrait seat={@seat}/>
    if @seat == :you {
      <span>"A person"</span>
    } else {
      <select aria-label={@title} value={edit @place.player}>
        <option value="computer">"Computer"</option>
        <option value="person">"A person"</option>
      </select>
    }
    if has_friends and @place.player == :person {
      <input
        aria-label="{@title}: name"
        autocomplete="off"
        aria-invalid={is_name_refused}
        value={edit @place.name}
      />
    } else {
      <span>{@seat.label}</span>
    }
  </div>
}

fn in_words(fault: NameFault) -> Text {
  match fault {
    :blank(_) => "Each person needs a name."
    :too_long(_) => "A name can have at most {longest_name} characters."
    :taken(_) => "Two seats have the same name, counting the computer’s."
  }
}

fn seat_of(fault: NameFault) -> Seat {
  match fault {
    :blank(seat) | :too_long(seat) | :taken(seat) => seat
  }
}
