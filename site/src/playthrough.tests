// Plays whole games through the page, and reads each turn back against the game's full record.
// The expected answers come from that record, and not from the outlook or the notes. A game takes
// seconds in Chromium, so they're drawn from a few seeds.
import random
import test_tabs { BrowserTab, becomes_true, css }

import ./rules/calendar { Seat }
import ./rules/diary { Diary }
import ./rules/game { Choice, Game, Pick }
import ./rules/things { Fate, Kind }
import ./test_helpers/saves { open_game }
import ./test_helpers/steps { dig_up, names_in_pack, totals, wait_fifty_years }

with test_tabs

const game_count = 6

// What the Bury button offered for a thing that you went on to bury.
data Offer { kind: Kind, lowest: Int, highest: Int }

test "each turn shows just what you may know, and the museum then bears it out" {
  set_time_limit(120s)
  seed = each(0..game_count)
  var rng = random.new(seed)
  var diary = Diary { deal: 1 + rng.below(99_999) }
  var offers = List<Offer>()

  // Each rival is dug up in two games, once early and once late.
  rival = Seat.all[1 + seed % 3]
  dig_turn = seed / 3 * 10 + rng.below(6)
  tab = open_game(diary)
  for turn in 0..20 {
    if turn >= dig_turn and diary.replay().game.can_dig(:you, rival) {
      diary.add(:dig(rival))
      finds = burials(diary.replay().game).filter(pick => pick.seat == rival)
      expect dig_up(tab, rival.label) == finds.map(pick => "{pick.kind.label}")
    }

    game = diary.replay().game
    position = rng.below(game.hand(:you).size)
    choice = Choice { kind: game.hand(:you)[position], fate: Fate.all[rng.below(2)] }
    tab.press("{position + 1}")
    expect_year(tab, game)
    expect_true_notebook(tab, game)
    if choice.fate == :buried { offers.push(read_offer(tab, choice.kind)) }
    tab.press(if choice.fate == :buried { "b" } else { "e" })
    diary.add(:pick(choice))
  }

  game = diary.replay().game
  expect game.dig_by(:you) is not none and not offers.is_empty()
  expect_year(tab, game)
  wait_fifty_years(tab)
  expect_museum(tab, game)
  for offer in offers {
    expect offer.lowest <= price_of(game, offer.kind) <= offer.highest
  }
}

fn is_known(game: Game, pick: Pick) -> Bool {
  was_dug_up = game.dig_by(:you) is some(dig) and dig.seat == pick.seat and pick.turn < dig.turn
  pick.fate == :enjoyed or pick.seat == :you or was_dug_up
}

fn burials(game: Game) -> List<Pick> { game.picks.filter(pick => pick.fate == :buried) }

fn joy_from(game: Game, pick: Pick) -> Int {
  pick.kind.joy + if pick.kind == game.deal.crazes[pick.turn / 5] { 50 } else { 0 }
}

fn joy_so_far(game: Game, seat: Seat) -> Int {
  game.picks
    .filter(pick => pick.seat == seat and pick.fate == :enjoyed)
    .sum(pick => joy_from(game, pick))
}

fn price_of(game: Game, kind: Kind) -> Int {
  survivors = burials(game).count(pick => pick.kind == kind)
  50 * (kind.copies - survivors) / survivors
}

fn expect_year(tab: BrowserTab, game: Game) {
  in_capsules = burials(game).sorted_by(pick => Int(pick.seat))
  secrets = in_capsules.count(pick => not is_known(game, pick))
  latest = game.picks.filter(pick => pick.turn == game.turns_played - 1)
  expect names_in_pack(tab) == game.hand(:you).map(kind => "{kind.label}")
  expect tab.texts(css(".yard .points"))
    == Seat.all.map(seat => "{joy_so_far(game, seat).with_commas()} pts")
  expect tab.texts(css(".capsule li"))
    == in_capsules.map(pick => if is_known(game, pick) { "{pick.kind.label}" } else { "A secret" })
  expect tab.count(css(".capsule li[data-tip='A secret']")) == secrets
  expect tab.texts(css(".bubble b"))
    == latest.map(pick => if pick.fate == :buried { "Buried" } else { "+{joy_from(game, pick)}" })
  expect tab.texts(css(".news")).join("") == latest.map(pick => in_words(game, pick)).join(" ")

  // Those are all the things that are pictured, apart from the craze, the notebook's rows and
  // what's gone from a pack that has come back.
  pictured =
    game.hand(:you).size + in_capsules.size - secrets + latest.count(pick => pick.fate == :enjoyed)
  gone = expect_round_trip(tab, game)
  expect tab.count(css("[data-kind]")) == pictured + gone + if game.is_over() { 0 } else { 1 + 12 }
  if not game.is_over() {
    expect tab.attribute(css(".craze .thing"), "data-kind")
      == game.deal.crazes[game.turns_played / 5].name
  }
}

// Returns the number of things that the lines should picture.
fn expect_round_trip(tab: BrowserTab, game: Game) -> Int {
  holders: List<Seat> = match game.turns_played {
    4 | 14 => [:rosa, :otis, :mei]
    9 | 19 => [:mei, :otis, :rosa]
    else => []
  }

  gone =
    List.filled_by(holders.size, i => game.picks[(game.turns_played - 3 + i) * 4 + Int(holders[i])])
  secrets = gone.filter(pick => not is_known(game, pick)).map(pick => pick.kind)
  lines = tab.texts(css(".went-round li"))
  expect lines.size == gone.size
  var pictured = 0
  for i, pick in gone {
    if is_known(game, pick) or Set.of(secrets).size == 1 {
      expect lines[i] == "{pick.seat.label} {pick.fate.name} the {pick.kind.label.lower_ascii()}."
      pictured += 1
    } else {
      expect lines[i].starts_with("{pick.seat.label} buried ")
      expect Kind.all.all(kind => lines[i].contains(kind.label.lower_ascii()) == secrets.has(kind))
      pictured += secrets.size
    }
  }

  pictured
}

fn in_words(game: Game, pick: Pick) -> Text {
  thing = if is_known(game, pick) { "the {pick.kind.label.lower_ascii()}" } else { "something" }
  "{pick.seat.label} {pick.fate.name} {thing}."
}

fn expect_true_notebook(tab: BrowserTab, game: Game) {
  for kind in Kind.all {
    marks = tab.name_of(css("#marks-{kind.name}"))
    buried = burials(game).filter(pick => pick.kind == kind)
    own = buried.count(pick => pick.seat == :you)
    known = buried.count(pick => is_known(game, pick))
    enjoyed = game.count(kind, :enjoyed)
    noted = own + count_in(marks, "buried by a rival")
    expect count_in(marks, "enjoyed") == enjoyed and count_in(marks, "in your capsule") == own
    expect known <= noted <= buried.size
    expect count_in(marks, "unknown") == kind.copies - enjoyed - noted
  }
}

// Finds the 2 in a row such as "1 enjoyed, 2 unknown". A mark with no copies is left out.
fn count_in(marks: Str, label: Str) -> Int {
  for part in marks.split_text(", ") {
    if part.strip_suffix(" {label}") is some(number) { return read_number(number) }
  }

  0
}

fn read_number(text: Str) -> Int {
  text.replace("$", "").to_int() else panic("“{text}” isn't a number")
}

fn read_offer(tab: BrowserTab, kind: Kind) -> Offer {
  range = tab.texts(css(".bury strong"))[0]
  (lowest, highest) = range.cut_text(" to ")
  Offer { kind, lowest: read_number(lowest), highest: read_number(highest else lowest) }
}

// Watches the cases being unveiled, and checks the totals after each.
fn expect_museum(tab: BrowserTab, game: Game) {
  for unveiled in 1..=12 {
    expect becomes_true(1s, () => tab.count(css(".case h3")) == unveiled)
    names = tab.texts(css(".case h3"))
    sold = names.flat_map(name => burials(game).filter(pick => pick.kind.label == name))
    totals = Seat.all.map(
      seat => joy_so_far(game, seat)
        + sold.filter(pick => pick.seat == seat).sum(pick => price_of(game, pick.kind))
    )
    expect tab.texts(css(".lenders li")) == sold.map(pick => "{pick.seat.label}")
    expect tab.texts(css(".total")) == totals.map(total => total.with_commas())
    winners = Seat.all.filter(seat => unveiled == 12 and totals[Int(seat)] == totals.max())
    expect tab.texts(css(".winner .who span")) == winners.map(seat => "{seat.label}")
    expect_no_spoilers(tab, game, totals)
  }

  for i, name in tab.texts(css(".case h3")) {
    kind = Kind.all.first_where(kind => kind.label == name) else panic("{name} isn't a kind")
    is_lost = game.count(kind, :buried) == 0
    expect tab.texts(css(".case .price"))[i]
      == if is_lost { "None survive" } else { "${price_of(game, kind)}" }
  }
}

// The bars are drawn from the totals so far, and the veiled cases can't be told apart.
fn expect_no_spoilers(tab: BrowserTab, game: Game, totals: [Int]) {
  highest = totals.max() else panic("there are four totals")
  for seat in Seat.all {
    joy = joy_so_far(game, seat)
    for (part, points) in [("enjoyed", joy), ("paid", totals[Int(seat)] - joy)] {
      style = tab.attribute(css(".seat-{seat.name} .bar .{part}"), "style")
      expect style == "width: {points * 100 / highest}%;"
    }
  }

  expect tab.count(css(".case:not(.unveiled):is(.lost, :has(.thing, .label))")) == 0
}
