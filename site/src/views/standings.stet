// Everyone's total, which grows as the cases are unveiled.
import icons { Icon }

import ../art/people { Portrait }
import ../rules/calendar { Seat }
import ../rules/exhibits { Exhibit, paid_to }
import ../rules/game { Game }
import ../rules/scores { points, winners }
import ../session

pub view Standings(game: Game, unveiled: [Exhibit], is_final: Bool) {
  // The highest total so far, since the final one would give away the ending.
  live longest =
    Seat.all.map(seat => points(game, seat, :enjoyed) + paid_to(seat, unveiled)).max() else 0

  <ul class="standings" aria-label="Totals">
    for seat in Seat.all {
      enjoyed = points(game, seat, :enjoyed)
      paid = paid_to(seat, unveiled)
      has_won = is_final and winners(game).has(seat)
      <li class="seat-{seat.name}" class.winner={has_won}>
        <Portrait seat={seat} is_old={true}/>
        <p class="who">
          <span>
            <bdi>{session.name_of(seat)}</bdi> if has_won { <Icon name={icons.crown}/> }
          </span>
          <strong class="total">{(enjoyed + paid).with_commas()}</strong>
        </p>
        <div class="bar" aria-hidden="true">
          <i class="enjoyed" style.width="{percent(enjoyed, @longest)}%"></i>
          <i class="paid" style.width="{percent(paid, @longest)}%"></i>
        </div>
        <p class="parts">"{enjoyed.with_commas()} enjoyed + ${paid.with_commas()} buried"</p>
      </li>
    }
  </ul>
}

fn percent(part: Int, whole: Int) -> Int {
  if whole == 0 { 0 } else { part * 100 / whole }
}
