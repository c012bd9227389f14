.standings {
  position: sticky;
  top: 0;
  z-index: 1;
  display: grid;
  grid-template-columns: repeat(4, minmax(0, 1fr));
  gap: 0.75rem;
  margin: 0;
  padding: 0.4rem 0;
  background: var(--gallery);
  list-style: none;
}

li { display: grid; grid-template-columns: auto minmax(0, 1fr); align-items: center; gap: 0.1rem 0.6rem; margin: 0; padding: 0.45rem 0.7rem; border: 2px solid transparent; border-radius: 12px; background: #ffffff12 }
.winner { border-color: var(--brass); background: var(--brass-glow) }
li :global(.portrait) { grid-row: span 3; width: 3.4rem; border-radius: 50%; background: var(--wall) }

.who { display: flex; justify-content: space-between; align-items: baseline; font-family: var(--font-heading); font-size: 1.15rem; font-weight: 700; line-height: 1.2 }
.who span { display: flex; align-items: center; gap: 0.3rem; min-width: 0; margin-right: 0.3rem }
.who bdi { overflow: hidden; text-overflow: ellipsis; white-space: nowrap }
.winner .who { color: var(--brass) }
.total { font-size: 1.4rem }
.parts { color: var(--gallery-note); font-size: 0.8rem }

.bar { display: flex; height: 8px; overflow: hidden; border-radius: 4px; background: #0005 }
.bar i { transition: width 0.5s }
.enjoyed { background: var(--yellow) }
.paid { background: #4fcabd }

/* Four across, each needs about 250px for a portrait, a name and a total. */
@media (max-width: 1000px) {
  .standings { grid-template-columns: repeat(2, minmax(0, 1fr)); gap: 0.35rem }
}

@media (max-width: 600px) {
  li { column-gap: 0.35rem; padding: 0.25rem 0.4rem }
  li :global(.portrait) { grid-row: span 2; width: 2rem }
  .who, .total { font-size: 1rem }
  .parts { grid-column: 1 / -1; font-size: 0.7rem }
}

/* Large text can leave no room for a portrait. Above 1000px, the four across need 14.5em each. */
@media (min-width: 1001px) and (max-width: 58em) {
  li { grid-template-columns: minmax(0, 1fr) }
  li :global(.portrait) { display: none }
}

/* The two across need 15em each. A phone's are smaller, and are left to styles/large_text.css. */
@media (min-width: 601px) and (max-width: 30em) {
  li { grid-template-columns: minmax(0, 1fr) }
  li :global(.portrait) { display: none }
}

/* A phone on its side gets one low row. museum.css allows for that height when it scrolls. */
@media (max-height: 480px) and (min-width: 560px) {
  .standings { grid-template-columns: repeat(4, minmax(0, 1fr)) }
  li { grid-template-columns: minmax(0, 1fr); padding-block: 0.2rem }
  li :global(.portrait) { display: none }
}

@media (forced-colors: active) {
  .bar { forced-color-adjust: none; background: Canvas }
  .enjoyed { background: CanvasText }
  .paid { background: var(--stripes); box-shadow: var(--edge) }
}
