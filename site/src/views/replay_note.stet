// The line that marks a game that doesn't count, in the year and in the museum.
import ../session

pub view ReplayNote() {
  if session.has_friends {
    <p class="replay-note">"A game with friends doesn’t count toward your best total."</p>
  } else if session.is_replay {
    <p class="replay-note">"A replay doesn’t count toward your best total."</p>
  }
}
