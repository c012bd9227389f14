// The screen on which the year is played.
import ../session
import ./decision { Decision }
import ./notebook { Notebook }
import ./pack { Pack }
import ./street { Street }

pub view Year() {
  <main class="year">
    <div class="table">
      <Street/>
      if not session.game.is_over() {
        <Pack/>
        <Decision/>
      }
    </div>
    <Notebook/>
  </main>
}
