// The rules, in short for the first screen and in full for the dialog.
import widgets/dialog

import ../rules/calendar { Seat, pack_size, turn_count, year_buried, year_opened }
import ../rules/things { craze_bonus }
import ./price_toy { PriceToy }
import ./street { motto }

pub view Basics() {
  <ol class="basics">
    <li><span><b>"Take one thing"</b>" from the pack, and pass the rest next door."</span></li>
    <li>
      <span>
        <b>"Enjoy it"</b>" for points now, or "<b>"bury it"</b>" in secret in your time capsule."
      </span>
    </li>
    <li>
      <span>
        <b>"Wait fifty years."</b>
        " The museum pays most for what many enjoyed and few kept. A dollar counts as a point."
      </span>
    </li>
  </ol>
}

pub view HowToPlay(on.close) {
  <dialog.Dialog class="how-to-play" aria-label="How to play" on.close={on.close()}>
    <header>
      <h2>"How to play"</h2>
      <button on.click={on.close()}>"Close"</button>
    </header>
    <Basics/>
    <PriceToy/>
    <h3>"The small print"</h3>
    <ul>
      <li>
        "Each season of {year_buried} brings new packs of {pack_size}, and they change direction. You make {turn_count} picks."
      </li>
      <li>
        "Every copy in town gets picked, so whatever isn’t enjoyed is buried. Prices are rounded down, and the highest total in {year_opened} wins."
      </li>
      <li>"Each season has a craze, which is worth {craze_bonus} more points to enjoy."</li>
      <li>
        "Once a game, you may dig up one rival’s capsule for a look. Early on there’s little in it, and late on there’s little time to use what you learn."
      </li>
      <li>
        "Your rivals know only the packs that they’ve held and what’s done in public. "
        {[Seat.rosa, Seat.otis, Seat.mei].map(seat => motto(seat)).join(" ")}
      </li>
    </ul>
  </dialog.Dialog>
}
