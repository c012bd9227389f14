// The first screen.
import ../art/house { House }
import ../art/thing_picture { ThingPicture }
import ../rules/calendar { Seat, year_buried }
import ../rules/things { Kind }
import ../session
import ./how_to_play { Basics }
import ./price_toy { PriceToy }
import ./scenery { Scenery }

pub view Welcome(on.new_game, on.with_friends) {
  <main class="welcome">
    <hgroup>
      <h1>"Worth Keeping for Later"</h1>
      <p>"It’s {year_buried}. Four neighbors have a pile of ordinary things, and one shovel."</p>
      if session.is_game_lost {
        <p class="lost-game" role="alert">"Your saved game couldn’t be read."</p>
      }
      if session.best_total > 0 {
        <p class="best-total">"Your best total is {session.best_total.with_commas()}."</p>
      }
    </hgroup>
    <Scenery season={:spring} aria-hidden="true">
      for seat in Seat.all { <House seat={seat}/> }
      <div class="ground">
        for kind in Kind.all { <ThingPicture kind={kind}/> }
      </div>
    </Scenery>
    <div class="lesson">
      <Basics/>
      <PriceToy/>
    </div>
    <div class="start">
      <button class="primary big" on.click={_ = session.start_at_random(:for_one)}>
        "Open the first pack"
      </button>
      <button class="big friends" on.click={on.with_friends()}>"Play with friends"</button>
      <div><button class="link" on.click={on.new_game()}>"Play a friend’s deal"</button></div>
    </div>
  </main>
}
