// What has become of one field of a save. None of the junk is a value that any field can have.
type Damage = missing | word | fraction | too_large | list | object | named_twice

fn field<T: Json>(name: Str, value: T, damage: Damage?) -> Text? {
  written = match damage {
    none => json.encode(value)
    :missing => return none
    :word => `"lots"`
    :fraction => "0.5"
    :too_large => "99999999999999999999"
    :list => `[7,"shrug"]`
    :object => `{"deal":7,"moves":["shrug"]}`
    :named_twice => "0.5,\"{name}\":[null]"
  }

  "\"{name}\":{written}"
}

test "each part of a save is kept if it can be read, whatever is wrong with the others" (
  saved: Saved,
  to_game: Damage?,
  to_museum: Damage?,
  to_best: Damage?,
  to_report: Damage?,
) {
  fields = [
    field("diary", saved.diary, to_game),
    field("is_museum_open", saved.is_museum_open, to_museum),
    field("best_total", saved.best_total, to_best),
    field("is_game_lost", saved.is_game_lost, to_report),
  ]

  found = read_save("\{{fields.filter_map(it => it).join(",")}}") else Saved()
  expect found.diary == if to_game is none { saved.diary } else { none }
  expect found.is_museum_open == (to_museum is none and saved.is_museum_open)
  expect found.best_total == if to_best is none { saved.best_total } else { 0 }
  expect found.is_game_lost
    == (to_game is some(damage) and damage != :missing or to_report is none and saved.is_game_lost)
}
