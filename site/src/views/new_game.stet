// Starts a game, on a random deal or on one whose number a friend has passed on.
import widgets/dialog

import ../rules/deal { DealNumber }
import ../session

pub view NewGame(on.close) {
  var typed = ""
  var is_refused = false

  fn start() {
    has_started = if @typed.is_blank() {
      session.start_at_random()
    } else if @typed.trim().to_int() is some(number) and DealNumber.of(number) is some(deal) {
      session.start(deal)
    } else {
      @is_refused = true
      return
    }

    // If another tab has played on, the dialog stays, and warns of the game that's there now.
    if has_started { on.close() }
  }

  <dialog.Dialog aria-label="New game" on.close={on.close()}>
    <form on.submit={start()}>
      <h2>"New game"</h2>
      if session.is_under_way {
        <p class="giving-up">
          "This gives up the game that you’re playing, which is deal {session.deal_number}."
        </p>
      }
      <label>
        "Deal number"
        <input
          inputmode="numeric"
          autocomplete="off"
          aria-invalid={@is_refused}
          value={edit @typed}
        />
        <small>"Leave it blank for a surprise. The same number always deals the same packs."</small>
      </label>
      if @is_refused {
        <p class="danger" role="alert">"Enter a number from 1 to 99999, or nothing."</p>
      }
      <footer>
        <button type="button" on.click={on.close()}>"Cancel"</button>
        <button class="primary">"Deal"</button>
      </footer>
    </form>
  </dialog.Dialog>
}
