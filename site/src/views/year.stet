// The screen on which the year is played.
import ../ceremony
import ../session
import ./decision { Decision }
import ./notebook { Notebook }
import ./pack { Pack }
import ./street { Street }

pub view Year() {
  <main class="year" class.over={session.outlook.is_over}>
    <div class="table">
      <Street/>
      if session.outlook.is_over {
        <YearEnd/>
      } else {
        <Pack/>
        <Decision/>
      }
    </div>
    if not session.outlook.is_over { <Notebook/> }
  </main>
}

view YearEnd() {
  live buried = session.sight.picks.count(pick => pick.fate == :buried)

  <section class="year-end">
    <h2>"The lids go on."</h2>
    <p>
      "The packs are empty, and the street has {@buried.with_noun("thing", "things")} under the snow. "
      "There’s nothing left to do but grow up."
    </p>
    <button class="primary big" autofocus on.click={ceremony.begin()}>"Wait fifty years"</button>
  </section>
}
