// The title, how far the year has got, and the buttons that are always at hand.
import ../rules/calendar { Season, pack_size, season_of, turn_count, year_buried }
import ../session
import ./uncounted_note { UncountedNote }

pub view TopBar(children: view()) {
  <header class="top-bar">
    <h1>"Worth Keeping for Later"</h1>
    <div class="progress"><Calendar/><UncountedNote/></div>
    <nav>children()</nav>
  </header>
}

view Calendar() {
  live played = session.outlook.turns_played
  live turn = session.outlook.turn

  <div class="calendar">
    <p class="date" role="status">
      <strong>"{season_of(@turn).label} {year_buried}"</strong>
      if @played == turn_count { " · all picked" } else { " · pick {@turn + 1} of {turn_count}" }
    </p>
    <div class="days" aria-hidden="true">
      for season in Season.all {
        <span class="season">
          for turn_of_year in Int(season) * pack_size..(Int(season) + 1) * pack_size {
            <i class.past={turn_of_year < @played} class.today={turn_of_year == @played}></i>
          }
        </span>
      }
    </div>
  </div>
}
