// The street, while fifty years go by. The children leave and the trees grow.
import ../art/house { House }
import ../rules/calendar { Season, Seat, year_buried, year_opened }
import ./scenery { Scenery }

// The sky would flash if it kept up with the calendar.
const years_to_a_season = 10

pub view TimeLapse(year: Int) {
  live years_gone = year - year_buried
  live season = Season.all[@years_gone / years_to_a_season % Season.all.size]

  <main class="time-lapse" style.--gone={F64(@years_gone) / F64(year_opened - year_buried)}>
    <h1>{year}</h1>
    <Scenery season={@season} aria-hidden="true">
      for seat in Seat.all { <House seat={seat}/> }
      <div class="ground">
        for seat in Seat.all { <i class="seat-{seat.name}"></i> }
      </div>
    </Scenery>
    <p>"Things get worn out, lent out and left on buses. Four capsules stay where they are."</p>
  </main>
}
