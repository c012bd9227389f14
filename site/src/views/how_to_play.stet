// The rules, in short for the first screen and in full for the dialog.
import widgets/dialog

import ../rules/calendar { Seat, pack_size, turn_count, year_buried, year_opened }
import ../rules/things { craze_bonus }
import ./price_toy { PriceToy }
import ./street { motto }

pub view Basics() {
  <ol class="basics">
    <li><span><b>"Take one thing"</b>" from the pack, and pass the rest next door."</span></li>
    <li>
      <span>
        <b>"Enjoy it"</b>" for points now, or "<b>"bury it"</b>" in secret in your time capsule."
      </span>
    </li>
    <li>
      <span>
        <b>"Wait fifty years."</b>
        " The museum pays most for what many enjoyed and few kept. A dollar counts as a point."
      </span>
    </li>
  </ol>
}

pub view HowToPlay(on.close) {
  <dialog.Dialog class="how-to-play" aria-label="How to play" on.close={on.close()}>
    <header>
      <h2>"How to play"</h2>
      <button on.click={on.close()}>"Close"</button>
    </header>
    <Basics/>
    <PriceToy/>
    <h3>"The small print"</h3>
    <ul>
      <li>
        "Each season of {year_buried} brings new packs of {pack_size}, and they change direction. You make {turn_count} picks."
      </li>
      <li>
        "Every copy in town gets picked, so whatever isn’t enjoyed is buried. Prices are rounded down, and the highest total in {year_opened} wins."
      </li>
      <li>
        "A season’s first pack comes back to you for its last pick, and “While it went round” says what became of the rest. That can give a burial away, but if neighbors buried different things from it, only a dig can tell you who has which."
      </li>
      <li>"Each season has a craze, which is worth {craze_bonus} more points to enjoy."</li>
      <li>
        "Once a game, you may dig up one rival’s capsule for a look. Early on there’s little in it, and late on there’s little time to use what you learn."
      </li>
      <li>
        "The computer’s rivals never dig, and know only the packs that they’ve held and what’s done in public. "
        {[Seat.rosa, Seat.otis, Seat.mei].map(seat => motto(seat)).join(" ")}
      </li>
      <li>
        "In the museum, a burial’s gain is what it added to your total, if you’d enjoyed your later copies of that kind."
      </li>
    </ul>
    <h3>"With friends"</h3>
    <ul>
      <li>
        "Up to four people can share this screen. In “New game”, make each seat a person or the computer, and type your names."
      </li>
      <li>
        "You choose from left to right on odd picks, and from right to left on even ones. When the cover says so, pass the screen on and look away."
      </li>
      <li>
        "A choice is final, but nobody learns anything of it until everyone has chosen. Then all four take effect together."
      </li>
      <li>
        "Each person has one dig, on their own turn. It finds only burials from finished picks, and nobody else learns of it."
      </li>
      <li>"A game with friends never changes your best total."</li>
    </ul>
  </dialog.Dialog>
}
