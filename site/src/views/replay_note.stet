// The line that marks a replay, in the year and in the museum.
import ../session

pub view ReplayNote() {
  if session.is_replay {
    <p class="replay-note">"A replay doesn’t count toward your best total."</p>
  }
}
