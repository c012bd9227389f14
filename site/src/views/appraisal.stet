// Looks back at each thing that a person buried, and whether the wait paid.
import fields
import extra/data_table

import ../art/people { Portrait }
import ../art/thing_picture { ThingPicture }
import ../rules/calendar { Seat, season_of }
import ../rules/gains { Gain, gain_from }
import ../rules/game { Game, Pick }
import ../rules/scores { earnings }
import ../rules/things { Kind }
import ../session

data Line {
  turn: Int,
  name: Text,
  kind: Kind,
  season: Text,
  passed_up: Int,
  price: Int,
  gain: Int,
  reason: Text?,
}

Line is fields.Fields

fn line_for(game: Game, pick: Pick) -> Line {
  price = earnings(game, pick)
  gain = gain_from(game, pick)
  Line {
    turn: pick.turn,
    name: pick.kind.label,
    kind: pick.kind,
    season: season_of(pick.turn).label,
    passed_up: gain.passed_up,
    price,
    gain: gain.points(),
    reason: reason_for(gain, price),
  }
}

// Says why a gain isn't just the price less the points passed up.
pub fn reason_for(gain: Gain, price: Int) -> Text? {
  if gain.points() == price - gain.passed_up { return none }
  if gain.spoiled == 0 { return "Worth ${gain.price_then} before later copies" }
  if gain.price_then == price { return "Took ${gain.spoiled} off earlier copies" }
  "Worth ${gain.price_then} before later copies, and took ${gain.spoiled} off earlier ones"
}

pub view Appraisal(game: Game, seat: Seat) {
  live name = session.name_of(seat)
  live burials = game.picks.filter(pick => pick.seat == seat and pick.fate == :buried)
  live lines = @burials.map(pick => line_for(game, pick))
  live columns = [
    data_table.column("name", "Thing"),
    data_table.column("season", "Buried in", sortable: false),
    data_table.column("passed_up", "Passed up", numeric: true),
    data_table.column("price", "Price", numeric: true),
    data_table.column("gain", "Gain", numeric: true),
  ]
  live table = data_table.table(@lines, line => "{line.turn}", @columns, is_paged: false)

  <section class="appraisal seat-{seat.name}">
    if session.has_friends {
      <h2 class="owner"><Portrait seat={seat} is_old={true}/>{@name}</h2>
    }
    <h2>"Was it worth keeping?"</h2>
    <p class="summary">{summary(@name, @lines)}</p>
    if not @lines.is_empty() {
      <data_table.Table
        table={@table}
        label={if session.has_friends { "{@name}’s capsule" } else { "Your capsule" }}
        cards={false}
      >
        view cell(line, field) {
          match field {
            "name" => {
              <span class="name"><ThingPicture kind={line.kind}/>{line.name}</span>
              if line.reason is some(reason) { <small class="reason">{reason}</small> }
            }
            "price" => "${line.price}"
            "gain" => <b class="gain" class.loss={line.gain < 0}>{with_sign(line.gain)}</b>
            else => "{@table.cell_text(line, field)}"
          }
        }
      </data_table.Table>
    }
  </section>
}

fn summary(name: Str, lines: [Line]) -> Text {
  if lines.is_empty() { return "{name} buried nothing, and had a lovely year." }
  passed_up = lines.sum(line => line.passed_up).with_commas()
  paid = lines.sum(line => line.price).with_commas()
  "{name} passed up {passed_up} points to bury {lines.size.with_noun("thing", "things")}, and the museum paid ${paid}."
}

fn with_sign(number: Int) -> Text {
  if number < 0 { "−{-number}" } else { "+{number}" }
}

expect summary("You", []) == "You buried nothing, and had a lovely year."
