// Keeps Enter alone from giving up a game that's under way. The focus starts in a field of the New
// game dialog, where a second Enter would deal before the warning had been read.
import ../session

pub view GuardedForm(children: view(), on.submit) {
  // Whether anything but Enter has been pressed since the form appeared.
  var is_touched = false

  fn press(key: KeyEvent) {
    if key.key != "Enter" {
      if not key.repeat { @is_touched = true }
    } else if session.is_under_way and key.in_text_field and not @is_touched {
      key.prevent_default()
    }
  }

  <form
    on.submit={on.submit()}
    on.keydown={press(event)}
    on.input={@is_touched = true}
    on.pointerdown={@is_touched = true}
  >
    children()
  </form>
}
