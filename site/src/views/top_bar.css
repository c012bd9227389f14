.top-bar { display: flex; flex-wrap: wrap; align-items: center; gap: 0.2rem 2rem; max-width: 88rem; margin: 0 auto; padding: 0.55rem 1.25rem }
h1 { color: var(--brick); font-size: 1.55rem }
nav { display: flex; gap: 0.25rem; margin-left: auto }

.calendar { display: flex; flex-wrap: wrap; align-items: center; gap: 0.2rem 1rem }
.date { min-width: 12.5rem; color: var(--faded-ink) }
.date strong { color: var(--ink) }
.days { display: flex; gap: 0.5rem }
.season { display: flex; gap: 2px }
i { width: 7px; height: 14px; border-radius: 3px; background: var(--rule) }
.past { background: var(--ink) }
.today { background: var(--red) }

@media (max-height: 740px) {
  .top-bar { max-width: 78rem; padding-block: 0.3rem }
}

/* The title, the calendar and the buttons no longer fit on one line. */
@media (max-width: 1000px) {
  .top-bar { column-gap: 0.5rem }
  .progress { display: grid; gap: 0.2rem; order: 1; width: 100% }
  .calendar { justify-content: space-between }
}

@media (max-width: 600px) {
  .top-bar { padding-inline: 0.7rem }
  h1 { font-size: 1.2rem }
  .date { min-width: 0; font-size: 0.9rem }
  i { width: 5px }
}

@media (forced-colors: active) {
  i { forced-color-adjust: none; background: Canvas; box-shadow: var(--edge) }
  .past { background: CanvasText }
  .today { background: var(--stripes) }
}
