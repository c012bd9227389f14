import widgets/tooltips

import ./session
import ./views/museum { Museum }
import ./views/top_bar { TopBar }
import ./views/year { Year }

view Page() {
  <div class="page light" class.after-hours={session.is_museum_open}>
    if session.is_museum_open {
      <Museum/>
    } else if session.has_started {
      <TopBar>""</TopBar>
      <Year/>
    } else {
      <button on.click={session.start_at_random()}>"Open the first pack"</button>
    }
    <tooltips.Tooltips/>
  </div>
}
