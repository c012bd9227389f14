// Seats a game and starts it, on a random deal or on one whose number a friend has passed on.
import widgets/dialog

import ../rules/deal { read_deal_number }
import ../rules/seating { NameFault, seating_for }
import ../session
import ./enter_guard { GuardedForm }
import ./seat_picker { SeatPicker, names_in, places_from }

// One mistake is reported at a time.
type Refusal = name(NameFault) | number

// With `seats_a_friend`, Rosa's seat starts as a person.
pub view NewGame(seats_a_friend: Bool, on.close) {
  var typed_number = ""
  var places = places_from(session.seating, seats_a_friend)
  var refusal: Refusal? = none
  live name_fault: NameFault? = if @refusal is some(:name(fault)) { fault } else { none }

  fn start() {
    @refusal = none
    seating = seating_for(names_in(@places)) catch fault {
      @refusal = :name(fault)
      return
    }

    number = read_deal_number(@typed_number) catch _ {
      @refusal = :number
      return
    }

    has_started = if number is some(deal) {
      session.start(deal, seating)
    } else {
      session.start_at_random(seating)
    }

    // If another tab has played on, the dialog stays, and warns of the game that's there now.
    if has_started { on.close() }
  }

  <dialog.Dialog aria-label="New game" on.close={on.close()}>
    <GuardedForm on.submit={start()}>
      <h2>"New game"</h2>
      if session.is_under_way {
        <p class="giving-up">
          "This gives up the game that you’re playing, which is deal {session.deal_number}."
        </p>
      }
      <NumberField typed={edit @typed_number} is_number_refused={@refusal == :number}/>
      <SeatPicker places={edit @places} name_fault={@name_fault}/>
      <footer>
        <button type="button" on.click={on.close()}>"Cancel"</button>
        <button class="primary">"Deal"</button>
      </footer>
    </GuardedForm>
  </dialog.Dialog>
}

view NumberField(edit typed: Text, is_number_refused: Bool) {
  <label>
    "Deal number"
    <input
      inputmode="numeric"
      autocomplete="off"
      aria-invalid={is_number_refused}
      value={edit @typed}
    />
    <small>"Leave it blank for a surprise. The same number always deals the same packs."</small>
  </label>
  if is_number_refused {
    <p class="danger" role="alert">"Enter a number from 1 to 99999, or nothing."</p>
  }
}
