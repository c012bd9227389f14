import ./game { Choice }

// What has become of one field of a save. None of the junk is a value that any field can have.
type Damage = missing | word | fraction | too_large | list | object | named_twice

fn field<T: Json>(name: Str, value: T, damage: Damage?) -> Text? {
  written = match damage {
    none => json.encode(value)
    :missing => return none
    :word => `"lots"`
    :fraction => "0.5"
    :too_large => "99999999999999999999"
    :list => `[7,"shrug"]`
    :object => `{"deal":7,"moves":["shrug"]}`
    :named_twice => "0.5,\"{name}\":[null]"
  }

  "\"{name}\":{written}"
}

test "each part of a save is kept if it can be read, whatever is wrong with the others" (
  saved: Saved,
  to_game: Damage?,
  to_museum: Damage?,
  to_best: Damage?,
  to_played: Damage?,
  to_report: Damage?,
) {
  fields = [
    field("diary", saved.diary, to_game),
    field("is_museum_open", saved.is_museum_open, to_museum),
    field("best_total", saved.best_total, to_best),
    field("played_deals", saved.played_deals, to_played),
    field("is_game_lost", saved.is_game_lost, to_report),
  ]

  found = read_save("\{{fields.filter_map(it => it).join(",")}}") else Saved()
  expect found.diary == if to_game is none { saved.diary } else { none }
  expect found.is_museum_open == (to_museum is none and saved.is_museum_open)
  expect found.best_total == if to_best is none { saved.best_total } else { 0 }
  expect found.played_deals == if to_played is none { saved.played_deals } else { [] }
  expect found.is_game_lost
    == (to_game is some(damage) and damage != :missing or to_report is none and saved.is_game_lost)
}

fn press(edit saved: Saved, request: Request) {
  on_screen = copy saved.diary
  expect saved.carry_out(request, on_screen)
}

const robot: Request = :make(:pick(Choice { kind: :robot, fate: :enjoyed }))

test "a deal is listed once, by its first pick, and not by a look or a refused move" {
  var saved = Saved()
  press(edit saved, :start(8))
  press(edit saved, :start(7))
  press(edit saved, :make(:dig(:rosa)))
  press(edit saved, :make(:pick(Choice { kind: :teddy, fate: :buried })))
  expect saved.played_deals.is_empty()
  for _ in 0..2 {
    press(edit saved, robot)
    expect saved.played_deals == [7]
    press(edit saved, :start(7))
  }
}

test "an older save's deal is remembered when its game is given up, if it has a pick" {
  (kind, played) = each(("robot", 1), ("teddy", 0))  // Deal 7's first pack has no teddy.
  text = json.fill(`{"diary":{"deal":7,"moves":[{"pick":{"kind":?,"fate":"buried"}}]}}`, kind)
  var saved = read_save(text) else Saved()
  expect saved.diary?.moves.size == 1
  press(edit saved, :start(8))
  expect saved.played_deals == List.filled(played, 7)
}
