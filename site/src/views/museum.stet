// The ending, in which the survivors are unveiled from the cheapest to the dearest.
import ../ceremony
import ../rules/calendar { year_buried, year_opened }
import ../rules/exhibits { exhibits }
import ../rules/game { Game }
import ../rules/scores { winners }
import ../session
import ./appraisal { Appraisal }
import ./display_case { DisplayCase }
import ./standings { Standings }
import ./uncounted_note { UncountedNote }
import ./verdict { verdict }

pub view Museum(game: Game, on.new_game) {
  live cases = exhibits(game)
  live is_final = ceremony.veiled_cases == 0
  live unveiled = @cases[..@cases.size - ceremony.veiled_cases]

  <main class="museum">
    <header class.final={@is_final}>
      <p class="eyebrow">"The Town Museum, {year_opened} · Everyday Life in {year_buried}"</p>
      <div class="actions">
        if @is_final {
          <p class="record">
            "Deal {session.deal_number} · your best total is {session.best_total.with_commas()}"
          </p>
          <button on.click={on.new_game()}>"New game"</button>
          <button on.click={_ = session.start(session.deal_number, session.seating)}>
            "Replay this deal"
          </button>
          <button class="primary" on.click={_ = session.start_at_random(session.seating)}>
            "Play again"
          </button>
        } else {
          <button class="unveil" autofocus on.click={ceremony.unveil_everything()}>
            "Unveil everything"
          </button>
        }
      </div>
    </header>
    if @is_final { <UncountedNote/> }
    <div class="scoreboard" class.decided={@is_final}>
      <h1 aria-live="polite">
        if @is_final { {verdict(winners(game), session.seating)} } else { "The capsules are open…" }
      </h1>
      <Standings game={game} unveiled={@unveiled} is_final={@is_final}/>
    </div>
    <ol class="gallery" aria-label="Display cases">
      for i in 0..@cases.size { <DisplayCase position={i} unveiled={@unveiled.get(i)}/> }
    </ol>
    if @is_final {
      for seat in session.seating.people() { <Appraisal game={game} seat={seat}/> }
    }
  </main>
}
