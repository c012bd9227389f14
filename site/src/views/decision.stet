// The choice between enjoying the thing that you've taken and burying it.
import icons { Icon }

import ../rules/calendar { year_opened }
import ../rules/notes { Note }
import ../rules/outlook { Desk }
import ../rules/price { price_with }
import ../rules/things { Fate, joy_of }
import ../session

pub view Decision(desk: Desk) {
  <section class="decision" aria-label="Enjoy or bury">
    if session.selected_kind is some(kind) {
      note = desk.note_on(kind)
      joy = joy_of(kind, desk.sight.craze)
      <button class="plain choice enjoy" aria-keyshortcuts="E" on.click={decide(:enjoyed)}>
        <kbd aria-hidden="true">"E"</kbd>
        <span class="verb"><Icon name={icons.sun}/>"Enjoy it now"</span>
        <strong>"+{joy}"</strong>
        <small>"points, and everyone sees"</small>
      </button>
      <PriceChart note={note} joy={joy}/>
      <button class="plain choice bury" aria-keyshortcuts="B" on.click={decide(:buried)}>
        <kbd aria-hidden="true">"B"</kbd>
        <span class="verb"><Icon name={icons.shovel}/>"Bury it"</span>
        <strong>{price_range(note)}</strong>
        <small>"in {year_opened}, and nobody sees"</small>
        if note.own > 0 {
          <small class="spoils">"You have {note.own} already, and another lowers the price."</small>
        }
      </button>
    } else {
      <p class="prompt">
        <strong>"Pick up something from the pack."</strong>
        "Then enjoy it for points now, or bury it and hope that everyone else uses theirs up."
      </p>
    }
  </section>
}

fn decide(fate: Fate) {
  session.decide(fate)
  if not session.outlook.is_over and session.outlook.cover is none { Window.focus("card-0") }
}

fn price_range(note: Note) -> Text {
  (lowest, highest) = (note.lowest_price(), note.highest_price())
  if lowest == highest { "${highest}" } else { "${lowest} to ${highest}" }
}

// A bar for each number of survivors. Those that your notes rule out are faded.
view PriceChart(note: Note, joy: Int) {
  live kind = note.kind
  live tallest = max(price_with(@kind, 1), joy)

  <figure class="price-chart">
    <figcaption>
      "Price each, by how many of the {@kind.copies} {@kind.plural} get buried"
    </figcaption>
    <div class="plot">
      <ol>
        for survivors in 1..=@kind.copies {
          price = price_with(@kind, survivors)
          is_possible = note.allows(survivors)
          <li class.ruled-out={not is_possible}>
            <span class="price">"${price}"</span>
            <span class="bar" style.--share={F64(price) / F64(@tallest)}></span>
            <span class="survivors">"{survivors}"</span>
            if not is_possible { <span class="sr-only">"ruled out"</span> }
          </li>
        }
      </ol>
      <span class="joy-line" style.--share={F64(joy) / F64(@tallest)}></span>
      <span class="joy-key">"enjoying it: +{joy}"</span>
    </div>
  </figure>
}
