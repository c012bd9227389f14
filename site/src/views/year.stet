// The screen on which the year is played.
import ../ceremony
import ../session
import ./cover { Cover }
import ./decision { Decision }
import ./notebook { Notebook }
import ./pack { Pack }
import ./street { Street }

pub view Year() {
  <main
    class="year"
    class.over={session.outlook.is_over}
    class.covered={session.outlook.cover is not none}
  >
    <div class="play-area">
      <Street/>
      if session.outlook.is_over {
        <YearEnd/>
      } else if session.outlook.cover is some(seat) {
        <Cover seat={seat} key={seat}/>
      } else if session.outlook.desk is some(desk) {
        <Pack sight={desk.sight} stops={desk.stops}/>
        <Decision desk={desk}/>
      }
    </div>
    if not session.outlook.is_over and session.outlook.desk is some(desk) {
      <Notebook desk={desk}/>
    }
  </main>
}

view YearEnd() {
  live buried = session.outlook.picks.count(pick => pick.fate == :buried)

  <section class="year-end">
    <h2>"The lids go on."</h2>
    <p>
      "The packs are empty, and the street has {@buried.with_noun("thing", "things")} under the snow. "
      "There’s nothing left to do but grow up."
    </p>
    <button class="primary big" autofocus on.click={ceremony.begin()}>"Wait fifty years"</button>
  </section>
}
