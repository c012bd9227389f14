// Chooses the screen, and the dialog that's over it.
import icons { Icon }
import widgets/floating
import widgets/tooltips

import ./ceremony
import ./keys
import ./rules/calendar { year_opened }
import ./session
import ./views/how_to_play { HowToPlay }
import ./views/museum { Museum }
import ./views/new_game { NewGame }
import ./views/time_lapse { TimeLapse }
import ./views/top_bar { TopBar }
import ./views/welcome { Welcome }
import ./views/year { Year }

type Screen = welcome | year | time_lapse | museum
type Popup = how_to_play | new_game | with_friends

var popup: Popup? = none

live screen: Screen = if not session.has_started {
  :welcome
} else if not session.is_museum_open {
  :year
} else if ceremony.year < year_opened {
  :time_lapse
} else {
  :museum
}

live cover = session.outlook.cover

task start_each_screen_at_its_top {
  restart on @screen, @cover

  Window.scroll_to("page")
}

view Page() {
  <div
    id="page"
    class="page light"
    class.after-hours={session.is_museum_open}
    on.keydown={keys.press(event)}
  >
    match @screen {
      :welcome => <Welcome
        on.new_game={@popup = :new_game}
        on.with_friends={@popup = :with_friends}
      />
      :year => {
        <TopBar><Tools/></TopBar>
        <Year/>
      }
      :time_lapse => <TimeLapse year={ceremony.year}/>
      :museum => if session.opened_game is some(game) {
        <Museum game={game} on.new_game={@popup = :new_game}/>
      }
    }
    if @popup == :how_to_play { <HowToPlay on.close={@popup = none}/> }
    if @popup is some(:new_game | :with_friends) {
      <NewGame seats_a_friend={@popup == :with_friends} on.close={@popup = none}/>
    }
    // The key closes a tooltip that would go on showing a secret over the cover.
    <tooltips.Tooltips
      placement={floating.Placement { side: :top, align: :center }}
      key={session.outlook.desk?.sight.seat}
    />
  </div>
}

view Tools() {
  <ToolButton label="How to play" on.click={@popup = :how_to_play}>
    <Icon name={icons.book_open}/>
  </ToolButton>
  <ToolButton label="New game" on.click={@popup = :new_game}>
    <Icon name={icons.rotate_ccw}/>
  </ToolButton>
}

// On a phone there's only room for the icon.
view ToolButton(label: Str, children: view(), ...button) {
  <button class="ghost" aria-label={label} ...>
    children()<span class="wide-only">{label}</span>
  </button>
}
