// Seats a game and starts it, on a random deal or on one whose number a friend has passed on.
import widgets/dialog

import ../art/people { Portrait }
import ../rules/calendar { Seat }
import ../rules/deal { DealNumber }
import ../rules/seating { NameFault, Seating, are_friends, longest_name, people_in, seating_for }
import ../session

type Player = computer | person

// One row of the dialog. It keeps its name while the computer has the seat.
data Place { key seat: Seat, player: Player, name: Text }

fn place_in(seating: Seating, seat: Seat, seats_a_friend: Bool) -> Place {
  is_person = seating.is_person(seat) or (seats_a_friend and seat == :rosa)
  Place {
    seat,
    player: if is_person { :person } else { :computer },
    name: if seat == :you and not seating.has_friends() { "Sam" } else { seating.name_of(seat) },
  }
}

// With `seats_a_friend`, Rosa's seat starts as a person.
pub view NewGame(seats_a_friend: Bool, on.close) {
  var typed = ""
  var is_refused = false
  var places = Seat.all.map(seat => place_in(session.seating, seat, seats_a_friend))
  var name_fault: NameFault? = none
  live names = @places.map(place => if place.player == :person { some(place.name) } else { none })
  live has_friends = are_friends(people_in(@names))

  // Whether anything but Enter has been pressed since the dialog opened.
  var is_touched = false

  // The focus starts in a field, where a second Enter would deal before the warning had been read.
  fn press(key: KeyEvent) {
    if key.key != "Enter" {
      if not key.repeat { @is_touched = true }
    } else if session.is_under_way and key.in_text_field and not @is_touched {
      key.prevent_default()
    }
  }

  fn start() {
    @is_refused = false
    @name_fault = none
    seating = seating_for(@names) catch fault {
      @name_fault = fault
      return
    }

    has_started = if @typed.is_blank() {
      session.start_at_random(seating)
    } else if @typed.trim().to_int() is some(number) and DealNumber.of(number) is some(deal) {
      session.start(deal, seating)
    } else {
      @is_refused = true
      return
    }

    // If another tab has played on, the dialog stays, and warns of the game that's there now.
    if has_started { on.close() }
  }

  <dialog.Dialog aria-label="New game" on.close={on.close()}>
    <form
      on.submit={start()}
      on.keydown={press(event)}
      on.input={@is_touched = true}
      on.pointerdown={@is_touched = true}
    >
      <h2>"New game"</h2>
      if session.is_under_way {
        <p class="giving-up">
          "This gives up the game that you’re playing, which is deal {session.deal_number}."
        </p>
      }
      <label>
        "Deal number"
        <input
          inputmode="numeric"
          autocomplete="off"
          aria-invalid={@is_refused}
          value={edit @typed}
        />
        <small>"Leave it blank for a surprise. The same number always deals the same packs."</small>
      </label>
      if @is_refused {
        <p class="danger" role="alert">"Enter a number from 1 to 99999, or nothing."</p>
      }
      <fieldset>
        <legend>"Who’s playing?"</legend>
        for i, place in @places {
          <SeatRow
            place={edit @places[i]}
            has_friends={@has_friends}
            is_refused={@name_fault.map(fault => seat_of(fault)) == place.seat}
          />
        }
      </fieldset>
      if @name_fault is some(fault) { <p class="danger" role="alert">{in_words(fault)}</p> }
      <footer>
        <button type="button" on.click={on.close()}>"Cancel"</button>
        <button class="primary">"Deal"</button>
      </footer>
    </form>
  </dialog.Dialog>
}

// One person plays without a name.
view SeatRow(edit place: Place, has_friends: Bool, is_refused: Bool) {
  live seat = @place.seat
  live title = if @seat == :you { "First seat" } else { "{@seat.label}’s seat" }

  <div class="seat">
    <Portrait seat={@seat}/>
    if @seat == :you {
      <span>"A person"</span>
    } else {
      <select aria-label={@title} value={edit @place.player}>
        <option value="computer">"Computer"</option>
        <option value="person">"A person"</option>
      </select>
    }
    if has_friends and @place.player == :person {
      <input
        aria-label="{@title}: name"
        autocomplete="off"
        aria-invalid={is_refused}
        value={edit @place.name}
      />
    } else {
      <span>{@seat.label}</span>
    }
  </div>
}

fn in_words(fault: NameFault) -> Text {
  match fault {
    :blank(_) => "Each person needs a name."
    :too_long(_) => "A name can have at most {longest_name} characters."
    :taken(_) => "Two seats have the same name, counting the computer’s."
  }
}

fn seat_of(fault: NameFault) -> Seat {
  match fault {
    :blank(seat) | :too_long(seat) | :taken(seat) => seat
  }
}
