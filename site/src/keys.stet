// The keyboard shortcuts for a turn.
import widgets/shortcuts { Command }

import ./rules/things { Fate }
import ./session

type Key = pick_up(Int) | decide(Fate)

const commands: List<Command<Key>> = [
  Command { id: :pick_up(0), label: "Pick up the first thing", keys: "1" },
  Command { id: :pick_up(1), label: "Pick up the second thing", keys: "2" },
  Command { id: :pick_up(2), label: "Pick up the third thing", keys: "3" },
  Command { id: :pick_up(3), label: "Pick up the fourth thing", keys: "4" },
  Command { id: :pick_up(4), label: "Pick up the fifth thing", keys: "5" },
  Command { id: :decide(:enjoyed), label: "Enjoy it now", keys: "e" },
  Command { id: :decide(:buried), label: "Bury it", keys: "b" },
]

var listener = shortcuts.Listener()

pub fn press(event: KeyEvent) {
  if not session.has_started { return }

  // A key that one person is still holding mustn't choose for the next.
  if event.repeat and session.has_friends { return }
  key = @listener.press(event, commands) else return
  match key {
    :pick_up(position) => session.select(position)
    :decide(fate) => session.decide(fate)
  }
}
