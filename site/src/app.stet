import ./session
import ./views/year { Year }

view Page() {
  <div class="page light">
    if session.has_started {
      <Year/>
    } else {
      <button on.click={session.start_at_random()}>"Open the first pack"</button>
    }
  </div>
}
