// Your one early look inside a rival's capsule.
import icons { Icon }
import widgets/dialog

import ../art/people { Portrait }
import ../art/thing_picture { ThingPicture }
import ../rules/calendar { Seat }
import ../rules/outlook { Desk }
import ../session

pub view DigsLeft(desk: Desk) {
  if not session.outlook.is_over {
    <p class="digs-left">
      if desk.dug is none { "1 dig left" } else { "No digs left" }
    </p>
  }
}

pub view DigButton(desk: Desk, seat: Seat) {
  var is_open = false
  live was_dug = desk.dug == seat

  if desk.diggable.has(seat) {
    <button
      class="plain dig"
      aria-label="Dig up {session.name_of(seat)}’s capsule"
      on.click={@is_open = true}
    >
      <Icon name={icons.shovel}/>"Dig up"
    </button>
  } else if @was_dug {
    <button class="plain dig done" on.click={@is_open = true}>"What you saw"</button>
  }

  if @is_open {
    <dialog.Dialog
      class="dig-site"
      aria-label="{session.name_of(seat)}’s capsule"
      on.close={@is_open = false}
    >
      <Portrait seat={seat}/>
      if @was_dug {
        <Finds seat={seat} on.close={@is_open = false}/>
      } else {
        <Question seat={seat} can_dig={desk.diggable.has(seat)} on.close={@is_open = false}/>
      }
    </dialog.Dialog>
  }
}

view Question(seat: Seat, can_dig: Bool, on.close) {
  live size = session.outlook.capsule(seat).size

  <h2>"Dig up {session.name_of(seat)}’s capsule?"</h2>
  <p>
    "You get one dig in the whole year. You’ll see the {@size.with_noun("thing", "things")} "
    "in there now, but nothing that {session.name_of(seat)} buries later."
  </p>
  <footer>
    <button autofocus on.click={on.close()}>"Not yet"</button>
    <button class="primary" disabled={not can_dig} on.click={session.dig(seat)}>
      "Start digging"
    </button>
  </footer>
}

view Finds(seat: Seat, on.close) {
  live finds = session.outlook.capsule(seat).filter_map(thing => thing)

  <h2>"Inside {session.name_of(seat)}’s capsule"</h2>
  <ul class="finds">
    for i, kind in @finds key i {
      <li style.--order={i}><ThingPicture kind={kind}/>{kind.label}</li>
    }
  </ul>
  <p>"It’s all in your notebook now, and {session.name_of(seat)} will never know."</p>
  <footer>
    <button class="primary" autofocus on.click={on.close()}>"Put it all back"</button>
  </footer>
}
