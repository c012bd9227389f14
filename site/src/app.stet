// Chooses the screen, and the dialog that's over it.
import icons { Icon }
import widgets/tooltips

import ./ceremony
import ./keys
import ./rules/calendar { year_opened }
import ./session
import ./views/how_to_play { HowToPlay }
import ./views/museum { Museum }
import ./views/new_game { NewGame }
import ./views/time_lapse { TimeLapse }
import ./views/top_bar { TopBar }
import ./views/welcome { Welcome }
import ./views/year { Year }

type Popup = how_to_play | new_game

var popup: Popup? = none

view Page() {
  <div class="page light" class.after-hours={session.is_museum_open} on.keydown={keys.press(event)}>
    if session.is_museum_open and ceremony.year < year_opened {
      <TimeLapse year={ceremony.year}/>
    } else if session.is_museum_open {
      <Museum/>
    } else if session.has_started {
      <TopBar>
        <ToolButton label="How to play" on.click={@popup = :how_to_play}>
          <Icon name={icons.book_open}/>
        </ToolButton>
        <ToolButton label="New game" on.click={@popup = :new_game}>
          <Icon name={icons.rotate_ccw}/>
        </ToolButton>
      </TopBar>
      <Year/>
    } else {
      <Welcome on.choose_deal={@popup = :new_game}/>
    }
    if @popup == :how_to_play { <HowToPlay on.close={@popup = none}/> }
    if @popup == :new_game { <NewGame on.close={@popup = none}/> }
    <tooltips.Tooltips/>
  </div>
}

// On a phone there's only room for the icon.
view ToolButton(label: Str, children: view(), ...button) {
  <button class="ghost" aria-label={label} ...>
    children()<span class="wide-only">{label}</span>
  </button>
}
