// The four yards: what each neighbor just did, their points, and their capsule underground.
import ../art/house { House }
import ../art/thing_picture { ThingPicture }
import ../rules/calendar { Seat, season_of }
import ../rules/outlook { Outlook }
import ../rules/sight { SeenPick }
import ../rules/things { Kind }
import ../session
import ./dig { DigButton, DigsLeft }
import ./scenery { Scenery }

pub table motto(seat: Seat) -> Str {
  :you  => "That’s your house."
  :rosa => "Rosa lives for today, and buries little."
  :otis => "Otis gets attached to things, and buries plenty."
  :mei  => "Mei does the math, and waits for a bargain."
}

// A motto only describes how the computer plays that seat.
fn tip_for(seat: Seat) -> Text {
  if session.has_friends and session.seating.is_person(seat) {
    "That’s {session.name_of(seat)}’s house."
  } else {
    motto(seat)
  }
}

pub view Street() {
  <Scenery season={season_of(session.outlook.turn)} aria-label="The street">
    for neighbor in session.outlook.neighbors {
      <Yard seat={neighbor.seat} points={neighbor.points} latest_joy={neighbor.latest_joy}/>
    }
  </Scenery>
  <p class="sr-only news" role="status">{last_turn_in_words(session.outlook)}</p>
}

// This is what the speech bubbles say, for someone who can't see them.
fn last_turn_in_words(outlook: Outlook) -> Text {
  outlook.picks
    .filter(pick => pick.turn == outlook.turns_played - 1)
    .map(pick => {
      thing = if pick.kind is some(kind) { "the {kind.label.lower_ascii()}" } else { "something" }
      "{session.name_of(pick.seat)} {pick.fate.name} {thing}."
    })
    .join(" ")
}

view Yard(seat: Seat, points: Int, latest_joy: Int?) {
  <article class="yard seat-{seat.name}" aria-label={session.name_of(seat)}>
    <div class="above" data-tip={tip_for(seat)}>
      <House seat={seat}/>
      if session.outlook.picks.last_where(pick => pick.seat == seat) is some(pick) {
        <Bubble pick={pick} joy={latest_joy} key={pick.turn}/>
      }
    </div>
    <div class="below">
      <h2>
        <span class="name">{session.name_of(seat)}</span>
        <span class="points">
          {points.with_commas()}<small>" pts"</small>
        </span>
      </h2>
      <Capsule things={session.outlook.capsule(seat)}/>
      if session.outlook.desk is some(desk) {
        if seat == desk.sight.seat {
          <DigsLeft desk={desk}/>
        } else {
          <DigButton desk={desk} seat={seat}/>
        }
      }
    </div>
  </article>
}

view Bubble(pick: SeenPick, joy: Int?) {
  <p class="bubble {pick.fate.name}" style.--order={Int(pick.seat)}>
    if joy is some(points) and pick.kind is some(kind) {
      <ThingPicture kind={kind}/>
      <span class="sr-only">"{kind.label} enjoyed for "</span>
      <b>"+{points}"</b>
    } else {
      <Parcel/>
      <b>"Buried"</b>
    }
  </p>
}

view Capsule(things: [Kind?]) {
  <div class="capsule" class.crowded={things.size > 10}>
    if things.is_empty() { <span class="nothing">"Empty capsule"</span> }
    <ul aria-label="Time capsule">
      for i, thing in things key i {
        <li data-tip={thing?.label else "A secret"}>
          if thing is some(kind) { <ThingPicture kind={kind}/> } else { <Parcel/> }
          <span class="sr-only">{thing?.label else "A secret"}</span>
        </li>
      }
    </ul>
  </div>
}

view Parcel() {
  <svg class="thing drawing" viewBox="0 0 100 100" aria-hidden="true">
    <rect class="tan" x="14" y="24" width="72" height="62" rx="6" stroke-width="5"/>
    <path
      class="line"
      stroke-width="5"
      d="M50 24v62M14 54h72M50 24C20 20 30-2 50 24 70-2 80 20 50 24"
    />
    <circle class="red" cx="50" cy="54" r="11" stroke-width="4"/>
  </svg>
}
