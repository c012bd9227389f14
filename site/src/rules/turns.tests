import ./deal { Deal, DealNumber }
import ./helpers { Whim, choice_for }
import ./scores { winners }
import ./things { joy_of }

fn play_out(number: DealNumber, decide: fn(Game) -> Choice) -> Game {
  var game = Game(Deal(number))
  while not game.is_over() {
    expect play_turn(edit game, [decide(game), none, none, none])
  }

  game
}

// How many of the first forty deals you win by deciding in this way.
fn wins(decide: fn(Game) -> Choice) -> Int {
  var count = 0
  for number in 1..=40 { count += Int(winners(play_out(number, decide)).has(:you)) }
  count
}

fn most_fun(game: Game) -> Choice {
  kind = game.hand(:you).max_by(kind => joy_of(kind, game.craze())) else panic("an empty pack")
  Choice { kind, fate: :enjoyed }
}

test "weighing each pick usually wins, and never burying or always burying seldom does" {
  set_time_limit(120s)
  expect wins(game => rivals.choose(sight_of(game, :you))) >= 20
  expect wins(game => most_fun(game)) <= 4
  expect wins(game => Choice { ..most_fun(game), fate: :buried }) <= 4
}

test "the rivals play on to the end, whatever you do and whenever you dig" (
  number: DealNumber,
  whims: [Whim; 20],
  dig_turn: u8,
) {
  var plain = Game(Deal(number)), nosy = Game(Deal(number))
  for turn, whim in whims {
    if turn == Int(dig_turn) % 20 { _ = nosy.dig_up(:you, :otis) }
    choices: List<Choice?> = [choice_for(plain, :you, whim), none, none, none]
    expect play_turn(edit plain, choices) and play_turn(edit nosy, choices)
  }

  expect plain.is_over() and nosy.picks == plain.picks
}
