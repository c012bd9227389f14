// Stands in for the pack and the notebook while the screen is passed to the next person.
import ../art/people { Portrait }
import ../rules/calendar { Seat }
import ../session

// Not every browser counts taps, so the button also sits out the time that a double tap takes.
const double_tap_time = 500ms

pub view Cover(seat: Seat) {
  var is_ready = false
  live name = session.name_of(seat)

  task get_ready {
    await sleep(double_tap_time)
    @is_ready = true
  }

  fn lift() {
    session.lift_cover(seat)
    Window.focus("card-0")
  }

  <section class="cover">
    <Portrait seat={seat}/>
    // The focus starts here and not on the button, which a key that's still held would press.
    <h2 tabindex="-1" autofocus>"Pass to {@name}"</h2>
    <p>"Everyone else, look away."</p>
    <button
      class="primary big"
      disabled={not @is_ready}
      on.keydown={if event.repeat and event.key != "Tab" { event.prevent_default() }}
      on.click={if event.click_count <= 1 { lift() }}
    >
      "I’m {@name}"
    </button>
  </section>
}
