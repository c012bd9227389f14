// The game that's being played in this browser.
import storage

import ./rules/calendar { Seat }
import ./rules/deal { DealNumber }
import ./rules/diary { Diary }
import ./rules/game { Choice, Game }
import ./rules/outlook { outlook_of }
import ./rules/save { Request, Saved, read_save }
import ./rules/scores { total }
import ./rules/seating { Seating }
import ./rules/things { Fate, Kind }

live saved =
  storage.slot("worth-keeping", Saved(), from_text: read_save, on.outside_change: let_go())

// Where in your pack the thing is that you're thinking about.
pub var selected: Int? = none

// Who last lifted a cover in this tab. It isn't saved, so a reload or a new tab starts covered.
var holder: Seat? = none

pub live has_started = @saved.value.diary is not none
pub live best_total = @saved.value.best_total
pub live is_game_lost = @saved.value.is_game_lost

// These two hold every secret, so they stay private to this file.
live diary = @saved.value.diary else Diary { deal: 1 }
live draft = @diary.replay()

pub live deal_number = @diary.deal
pub live seating = @diary.seating
pub live has_friends = @seating.has_friends()
pub live why_uncounted = @diary.why_uncounted()
pub live is_under_way = @draft.has_begun() and not @is_museum_open
pub live is_museum_open = @saved.value.is_in_museum()

// A view gets only the outlook until the museum opens, so it has no secret to give away.
pub live outlook = outlook_of(@draft, @holder)
pub live opened_game: Game? = if @is_museum_open { @draft.game } else { none }

pub live selected_kind: Kind? = if @selected is some(position) { kind_at(position) } else { none }

pub fn name_of(seat: Seat) -> Text { @seating.name_of(seat) }

fn kind_at(position: Int) -> Kind? { (try @outlook.desk).sight.hand.get(position) }

// These return false if another tab has changed the game, which then shows in place of a new one.
pub fn start(deal: DealNumber, seats: Seating) -> Bool {
  let_go()
  send(:start(deal, seats))
}

pub fn start_at_random(seats: Seating) -> Bool { start(1 + Random.below(99_999), seats) }

pub fn lift_cover(seat: Seat) { @holder = seat }

pub fn select(position: Int) {
  if kind_at(position) is not none { @selected = position }
}

// This takes the selection away, so a second click can't spend the next turn too.
pub fn decide(fate: Fate) {
  kind = @selected_kind else return
  @selected = none
  _ = send(:make(:pick(Choice { kind, fate })))
}

pub fn dig(seat: Seat) { _ = send(:make(:dig(seat))) }

pub fn open_museum() { _ = send(:open_museum(total(@draft.game, :you))) }

// `change` works on the newest save, which this tab may not have heard of.
fn send(request: Request) -> Bool {
  on_screen = @saved.value.diary
  is_done = @saved.change(it => it.carry_out(request, on_screen))
  if not is_done { let_go() }
  is_done
}

// The game isn't the one that was on the screen, and there's no telling who's looking at it.
fn let_go() {
  @selected = none
  @holder = none
}
