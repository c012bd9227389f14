// The sky, the weather and the ground, in one season's colors.
import ../rules/calendar { Season }

const flake_count = 14

pub view Scenery(season: Season, children: view(), ...section) {
  <section class="scenery {season.name}" ...>
    <div class="weather" aria-hidden="true">
      for flake in 0..flake_count {
        // These two strides scatter the flakes without any visible pattern.
        <i
          style.left="{flake * 37 % 100}%"
          style.animation-delay="{flake * 1700 % 7000 - 7000}ms"
        ></i>
      }
    </div>
    children()
  </section>
}
