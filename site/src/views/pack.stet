// The pack in your hands.
import ../art/people { Portrait }
import ../art/thing_picture { ThingPicture }
import ../rules/calendar { pack_size, passes_to, season_of }
import ../rules/round_trip { Stop }
import ../rules/sight { Sight }
import ../rules/things { Kind, craze_bonus, joy_of }
import ../session
import ./went_round { WentRound }

pub view Pack(sight: Sight, stops: [Stop]) {
  live turn = session.outlook.turn
  live next_door = passes_to(sight.seat, season_of(@turn))

  <section class="pack" aria-label="Your pack">
    <header>
      if session.has_friends {
        <p class="chooser seat-{sight.seat.name}">
          <Portrait seat={sight.seat}/>"{session.name_of(sight.seat)}’s turn"
        </p>
      }
      <h2>"Take one thing"</h2>
      <p class="passing">
        if sight.hand.size == 1 {
          "It’s the last in the pack."
        } else {
          "The rest go to {session.name_of(@next_door)}."
        }
        if @turn % pack_size == 0 { " One will come back to you." }
      </p>
      <Craze kind={sight.craze} key={season_of(@turn)}/>
    </header>
    <div class="cards" class.from-right={season_of(@turn).stride != 1} key={@turn}>
      for position, kind in sight.hand key position {
        <Card kind={kind} craze={sight.craze} position={position}/>
      }
      if not stops.is_empty() { <WentRound stops={stops}/> }
    </div>
  </section>
}

view Craze(kind: Kind) {
  live season = season_of(session.outlook.turn)

  <p class="craze">
    <ThingPicture kind={kind}/>
    "{@season.label} craze: {kind.plural}, +{craze_bonus}"
  </p>
}

view Card(kind: Kind, craze: Kind, position: Int) {
  live joy = joy_of(kind, craze)

  <button
    class="plain thing-card"
    id="card-{position}"
    aria-keyshortcuts="{position + 1}"
    style.--position={position}
    aria-pressed={session.selected == position}
    on.click={session.select(position)}
  >
    <kbd aria-hidden="true">{position + 1}</kbd>
    <ThingPicture kind={kind}/>
    <strong>{kind.label}</strong>
    <span class="facts"><b class="joy">"+{@joy}"</b><span>"{kind.copies} in town"</span></span>
    if kind == craze { <span class="sticker">"Craze!"</span> }
  </button>
}
