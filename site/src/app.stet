import ./art/thing_picture { ThingPicture }
import ./rules/calendar { year_buried }
import ./rules/price { dollars_per_memory }
import ./rules/things { Kind }

view Page() {
  <main class="flow light">
    <h1>"Worth Keeping for Later"</h1>
    <p>"A thing buried in {year_buried} is worth ${dollars_per_memory} × enjoyed ÷ buried."</p>
    <div class="row">
      for kind in Kind.all { <ThingPicture kind={kind} width="160"/> }
    </div>
  </main>
}
