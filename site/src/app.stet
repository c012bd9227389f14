import ./rules/calendar { year_buried }
import ./rules/price { dollars_per_memory }

view Page() {
  <main class="flow narrow">
    <h1>"Worth Keeping for Later"</h1>
    <p>"A thing buried in {year_buried} is worth ${dollars_per_memory} × enjoyed ÷ buried."</p>
  </main>
}
