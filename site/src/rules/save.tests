import ./game { Choice }
import ./seating { Names }

fn pair() -> Seating { :with_friends(["Sam", none, "Otis", none]) }

// What has become of one field of a save. None of the junk is a value that any field can have.
type Damage = missing | word | fraction | too_large | list | object | named_twice

fn field<T: Json>(name: Str, value: T, damage: Damage?) -> Text? {
  written = match damage {
    none => json.encode(value)
    :missing => return none
    :word => `"lots"`
    :fraction => "0.5"
    :too_large => "99999999999999999999"
    :list => `[7,"shrug"]`
    :object => `{"deal":7,"moves":["shrug"]}`
    :named_twice => "0.5,\"{name}\":[null]"
  }

  "\"{name}\":{written}"
}

test "each part of a save is kept if it can be read, whatever is wrong with the others" (
  saved: Saved,
  has_friends: Bool,
  to_game: Damage?,
  to_museum: Damage?,
  to_best: Damage?,
  to_played: Damage?,
  to_report: Damage?,
) {
  names: Names = ["Sam", none, "Otis", none]
  game = saved.diary.map(diary => if has_friends {
    Diary { ..diary, seating: :with_friends(names) }
  } else {
    diary
  })

  fields = [
    field("diary", game, to_game),
    field("is_museum_open", saved.is_museum_open, to_museum),
    field("best_total", saved.best_total, to_best),
    field("played_deals", saved.played_deals, to_played),
    field("is_game_lost", saved.is_game_lost, to_report),
  ]

  found = read_save("\{{fields.filter_map(it => it).join(",")}}") else Saved()
  expect found.diary == if to_game is none { game } else { none }
  expect found.is_museum_open == (to_museum is none and saved.is_museum_open)
  expect found.best_total == if to_best is none { saved.best_total } else { 0 }
  expect found.played_deals == if to_played is none { saved.played_deals } else { [] }
  expect found.is_game_lost
    == (to_game is some(damage) and damage != :missing or to_report is none and saved.is_game_lost)
}

fn press(edit saved: Saved, request: Request) {
  on_screen = copy saved.diary
  expect saved.carry_out(request, on_screen)
}

const robot: Request = :make(:pick(Choice { kind: :robot, fate: :enjoyed }))

test "a deal is listed once, by its first pick, and not by a look or a refused move" {
  var saved = Saved()
  press(edit saved, :start(8, :for_one))
  press(edit saved, :start(7, :for_one))
  press(edit saved, :make(:dig(:rosa)))
  press(edit saved, :make(:pick(Choice { kind: :teddy, fate: :buried })))
  expect saved.played_deals.is_empty()
  for _ in 0..2 {
    press(edit saved, robot)
    expect saved.played_deals == [7]
    press(edit saved, :start(7, :for_one))
  }
}

test "an older save's deal is remembered when its game is given up, if it has a pick" {
  (kind, played) = each(("robot", 1), ("teddy", 0))  // Deal 7's first pack has no teddy.
  text = json.fill(`{"diary":{"deal":7,"moves":[{"pick":{"kind":?,"fate":"buried"}}]}}`, kind)
  var saved = read_save(text) else Saved()
  expect saved.diary?.moves.size == 1
  press(edit saved, :start(8, :for_one))
  expect saved.played_deals == List.filled(played, 7)
}

test "with friends, a deal has been played from the first choice, and no total counts" {
  var saved = read_save(`{"best_total":1000}`) else Saved()
  press(edit saved, :start(7, pair()))
  expect saved.played_deals.is_empty()
  press(edit saved, robot)
  expect saved.played_deals == [7]
  press(edit saved, :open_museum(1928))
  expect saved.best_total == 1000
  press(edit saved, :start(7, :for_one))
  expect saved.diary?.is_replay == true
}

test "a game whose seats are damaged is lost, and the rest of the save is kept" (damage: Damage) {
  seats = field("seating", pair(), damage) else `"seating":null`
  found = read_save(`{"diary":{"deal":7,?},"best_total":1000}`.replace("?", seats)) else Saved()
  expect found.diary is none and found.is_game_lost and found.best_total == 1000
}
