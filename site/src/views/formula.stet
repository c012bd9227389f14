// The price formula, in general or with one kind's counts filled in.
import ../rules/price { dollars_per_memory }

pub view Formula(enjoyed: Int? = none, buried: Int? = none) {
  <span class="formula">
    "${dollars_per_memory} × "
    <span class="enjoyed">
      if enjoyed is some(count) { "{count} " } "enjoyed"
    </span>
    " ÷ "
    <span class="buried">
      if buried is some(count) { "{count} " } "buried"
    </span>
  </span>
}
