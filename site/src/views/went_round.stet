// What became of the rest of the pack that has come back.
import ../art/thing_picture { ThingPicture }
import ../rules/round_trip { Stop }
import ../rules/things { Kind }
import ../session

pub view WentRound(stops: [Stop]) {
  <section class="went-round">
    <h3>"While it went round"</h3>
    <ol>
      for stop in stops {
        <li>
          <span class="things">
            for i, kind in stop.things key i { <ThingPicture kind={kind}/> }
          </span>
          <p>
            <bdi>{session.name_of(stop.seat)}</bdi>" {stop.fate.name} "
            <OneOf things={stop.things}/>"."
          </p>
        </li>
      }
    </ol>
  </section>
}

// Two copies of a kind are counted, so that the lines account for both.
view OneOf(things: [Kind]) {
  live kinds = Kind.all.filter(kind => things.has(kind))

  for i, kind in @kinds key i {
    if i > 0 {
      if i == @kinds.size - 1 { " or " } else { ", " }
    }
    if things.count(thing => thing == kind) == 1 {
      "the "<span class="thing-name">{kind.label.lower_ascii()}</span>
    } else {
      "one of the two "<span class="thing-name">{kind.plural}</span>
    }
  }
}
