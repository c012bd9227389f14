// The line that says why a game doesn't count toward the best total, in the year and in the museum.
import ../rules/diary { Uncounted }
import ../session

table in_words(reason: Uncounted) -> Str {
  :with_friends => "A game with friends doesn’t count toward your best total."
  :replay       => "A replay doesn’t count toward your best total."
}

pub view UncountedNote() {
  if session.why_uncounted is some(reason) { <p class="uncounted-note">{in_words(reason)}</p> }
}
