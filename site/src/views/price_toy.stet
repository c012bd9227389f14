// Lets someone try the price formula, by burying lunch boxes and digging them up again.
import ../art/thing_picture { ThingPicture }
import ../rules/calendar { year_opened }
import ../rules/price { price }
import ../rules/things { Kind }
import ./formula { Formula }

const example = Kind.lunch_box

pub view PriceToy() {
  var is_buried = List.filled_by(example.copies, i => i == 2 or i == 6)
  live buried = @is_buried.count(flag => flag)
  live enjoyed = example.copies - @buried

  <div class="toy">
    <p class="try">"Try it: press a lunch box to bury it, or to bring it back."</p>
    <div class="lawn">
      for i, flag in @is_buried key i {
        <button
          class="plain"
          aria-label="Bury lunch box {i + 1}"
          aria-pressed={flag}
          on.click={@is_buried[i] = not flag}
        >
          <ThingPicture kind={example}/>
        </button>
      }
    </div>
    <p class="answer" role="status">
      if @buried == 0 {
        "None survive, so there’s nothing to sell."
      } else {
        <Formula enjoyed={@enjoyed} buried={@buried}/>
        " = "<strong>"${price(@enjoyed, @buried)}"</strong>" each in {year_opened}"
      }
    </p>
  </div>
}
