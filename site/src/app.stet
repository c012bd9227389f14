import widgets/tooltips

import ./session
import ./views/top_bar { TopBar }
import ./views/year { Year }

view Page() {
  <div class="page light">
    if session.has_started {
      <TopBar>""</TopBar>
      <Year/>
    } else {
      <button on.click={session.start_at_random()}>"Open the first pack"</button>
    }
    <tooltips.Tooltips/>
  </div>
}
