// Your notes on every kind of thing, with a mark for each copy.
import fields
import extra/data_table

import ../art/thing_picture { ThingPicture }
import ../rules/notes { Note }
import ../rules/outlook { Desk }
import ../rules/things { Kind }
import ../session
import ./formula { Formula }

data Line { name: Text, kind: Kind, best: Int? }
Line is fields.Fields

table Mark  | label: Str {
  enjoyed   | "enjoyed"
  own       | "in your capsule"
  elsewhere | "buried by a rival"
  unknown   | "unknown"
}

fn count_of(note: Note, mark: Mark) -> Int {
  match mark {
    :enjoyed => note.enjoyed
    :own => note.own
    :elsewhere => note.elsewhere
    :unknown => note.unknown()
  }
}

pub view Notebook(desk: Desk) {
  live notes = desk.notes
  live lines =
    @notes.map(note => Line { name: note.kind.label, kind: note.kind, best: note.best_price() })

  live columns = [
    data_table.column("name", "Thing"),
    data_table.column("marks", "Copies", sortable: false, has_data: false),
    data_table.column("best", "At best", numeric: true),
  ]
  live table = data_table.table(@lines, line => line.kind.name, @columns, is_paged: false)

  <aside class="notebook" aria-label="Your notebook">
    <h2>"Your notebook"</h2>
    <p class="rule">"Price = "<Formula/></p>
    <data_table.Table table={@table} label="What you know about each thing" cards={false}>
      view cell(line, field) {
        match field {
          "name" => <Name kind={line.kind} is_held={desk.sight.hand.has(line.kind)}/>
          "marks" => <Marks note={@notes[Int(line.kind)]}/>
          else => <span class="best">
            if line.best is some(price) { "${price}" } else { "–" }
          </span>
        }
      }
    </data_table.Table>
    <ul class="legend">
      for mark in Mark.all { <li><i class="mark {mark.name}"></i>{mark.label}</li> }
    </ul>
    <p class="hint">
      "A rival’s burial is noted once you dig it up, or once the packs you’ve held show that it can’t be anywhere else. "
      "“At best” is the most that burying one more could fetch."
    </p>
  </aside>
}

view Name(kind: Kind, is_held: Bool) {
  <span class="name" class.held={is_held} class.chosen={session.selected_kind == kind}>
    <ThingPicture kind={kind}/>{kind.label}
  </span>
}

view Marks(note: Note) {
  live present = Mark.all.filter(mark => count_of(note, mark) > 0)
  live summary = @present.map(mark => "{count_of(note, mark)} {mark.label}").join(", ")

  <span
    class="marks"
    id="marks-{note.kind.name}"
    role="img"
    aria-label={@summary}
    data-tip={@summary}
  >
    for mark in Mark.all {
      for copy_number in 0..count_of(note, mark) { <i class="mark {mark.name}"></i> }
    }
  </span>
}
