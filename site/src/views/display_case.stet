// One kind of thing under glass, with its label and its price.
import ../art/people { Portrait }
import ../art/thing_picture { ThingPicture }
import ../rules/exhibits { Exhibit }
import ../rules/things { Kind }
import ../session
import ./formula { Formula }

table caption(kind: Kind) -> Str {
  :ticket_stub => "Admitted one, to a film about space."
  :comic       => "The villain’s fate is in the next issue."
  :lunch_box   => "Still smells faintly of banana."
  :ball_card   => "The gum was not preserved."
  :mixtape     => "Side B ends in the middle of a song."
  :soda        => "Contains no part of an orange."
  :yo_yo       => "Knot believed to be original."
  :snapshot    => "Nobody can remember which lake."
  :robot       => "Walked only to the left."
  :plate       => "Sold as “sure to go up in value.”"
  :skate       => "The other was never found."
  :teddy       => "Answered to “Mister Buttons.”"
}

// A case isn't given its exhibit until it's unveiled, so it has nothing to give away.
pub view DisplayCase(position: Int, unveiled: Exhibit?) {
  live is_lost = unveiled is some(exhibit) and exhibit.price is none

  <li class="case" id="case-{position}" class.unveiled={unveiled is not none} class.lost={@is_lost}>
    <div class="glass">
      if unveiled is some(exhibit) { <ThingPicture kind={exhibit.kind}/> }
      <Drape/>
    </div>
    <div class="plinth">
      if unveiled is some(exhibit) { <Label exhibit={exhibit}/> }
    </div>
  </li>
}

view Label(exhibit: Exhibit) {
  <div class="label">
    <h3>{exhibit.kind.label}</h3>
    if exhibit.price is some(price) {
      if exhibit.lenders.size == 1 { <span class="ribbon">"Sole survivor"</span> }
      <p class="caption">{caption(exhibit.kind)}</p>
      <p class="sum"><Formula enjoyed={exhibit.enjoyed} buried={exhibit.lenders.size}/></p>
      <div class="sale">
        <strong class="price">"${price}"</strong>
        <ul class="lenders" aria-label="Buried by">
          for i, seat in exhibit.lenders key i {
            <li data-tip={session.name_of(seat)}>
              <Portrait seat={seat} is_old={true}/>
              <span class="sr-only">{session.name_of(seat)}</span>
            </li>
          }
        </ul>
      </div>
    } else {
      <p class="caption">"All {exhibit.enjoyed} were loved to bits. Nobody thought to keep one."</p>
      <div class="sale"><strong class="price">"None survive"</strong></div>
    }
  </div>
}

view Drape() {
  <svg class="drape" viewBox="0 0 100 100" preserveAspectRatio="none" aria-hidden="true">
    <path fill="#93291f" d="M0 0h100v100H0z"/>
    <path
      fill="#751d16"
      d="M14 0q-2 60-9 100h12zM38 0q0 60-7 100h13zM62 0q0 60-6 100h13zM86 0q2 60-3 100h12z"
    />
  </svg>
}
