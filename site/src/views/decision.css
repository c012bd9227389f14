/* The chart is never narrower than its prices are, side by side. */
.decision { display: grid; grid-template-columns: minmax(0, 11.5rem) 1fr minmax(0, 11.5rem); gap: 0.75rem 1rem; min-height: 9.2rem }

.prompt {
  grid-column: 1 / -1;
  display: grid;
  place-content: center;
  gap: 0.2rem;
  padding: 1rem;
  border: 2px dashed var(--rule);
  border-radius: 14px;
  color: var(--faded-ink);
  text-align: center;
}

.prompt strong { color: var(--ink); font-family: var(--font-heading); font-size: 1.3rem }

.choice {
  position: relative;
  display: grid;
  place-content: center;
  justify-items: center;
  gap: 0.15rem;
  padding: 0.6rem 0.3rem;
  border: 2px solid var(--ink);
  border-radius: 14px;
  box-shadow: 0 3px 0 var(--ink);
  text-align: center;
}

.choice:hover { filter: brightness(1.08) }
.choice:active { translate: 0 3px; box-shadow: none }
.choice strong { font-family: var(--font-heading); font-size: 1.6rem; line-height: 1.2 }
.choice small { color: inherit; font-size: 0.8rem }
.spoils { font-weight: 700; line-height: 1.2 }
.verb { display: flex; align-items: center; gap: 0.4rem; font-size: 1.1rem; font-weight: 700 }
.enjoy { background: var(--yellow); color: var(--ink) }
.bury { background: var(--teal); color: #fff }

.price-chart { --bar-room: 4.8rem; --foot: 1.3rem; display: grid; align-content: space-between; margin: 0 }
figcaption { color: var(--faded-ink); font-size: 0.85rem; text-align: center }
.plot { position: relative }
ol { display: flex; align-items: end; gap: 3px; height: calc(var(--bar-room) + var(--foot) + 1.2rem); margin: 0; padding: 0 }
li { flex: 1; display: grid; margin: 0; text-align: center }
.price { z-index: 1; justify-self: center; background: var(--paper); font-size: 0.8rem; font-weight: 700; line-height: 1.2 }
.bar { height: calc(var(--share) * var(--bar-room)); border-radius: 4px 4px 0 0; background: var(--teal) }
.survivors { height: var(--foot); border: solid var(--ink); border-width: 2px 0 0; font-size: 0.8rem }
.ruled-out { color: #9c8a72 }
.ruled-out .price { font-weight: 400; text-decoration: line-through }
.ruled-out .bar { background: var(--rule) }
.ruled-out .survivors { border-color: var(--rule) }

.joy-line {
  position: absolute;
  inset: auto 0 calc(var(--foot) + var(--share) * var(--bar-room));
  border: dashed var(--orange);
  border-width: 0 0 2px;
}

.joy-key { position: absolute; top: 0; right: 0; color: #9a4a0c; font-size: 0.8rem; font-weight: 700 }
.joy-key::before { content: ""; display: inline-block; width: 1.4rem; margin-right: 0.3rem; border-bottom: 2px dashed var(--orange); vertical-align: middle }

@media (max-height: 740px) {
  .decision { min-height: 7.6rem }
  .choice { padding-block: 0.2rem }
  .price-chart { --bar-room: 3.4rem }
}

/* This is about where the chart goes below the buttons. It makes text smaller, so it's in pixels. */
@media (max-width: 700px) {
  .choice strong { font-size: 1.3rem }
}

/* The chart goes below the two buttons. They and their gaps take 25rem, and it needs the rest. At
   the usual font size, this is the play area of a screen that's 700px wide. */
@container play-area (max-width: 41.25rem) {
  .decision { grid-template-columns: 1fr 1fr; gap: 0.75rem 0.5rem; min-height: 5rem }
  .price-chart { grid-column: 1 / -1; grid-row: 2 }
}

/* Where ten prices of 1.75rem don't fit side by side, the bars lie down, with a line for each. */
@container play-area (max-width: 17.5rem) {
  .price-chart { --foot: 1.6rem; --bar-room: calc(100cqw - var(--foot) - 2.6rem) }
  ol { display: grid; height: auto; padding-top: 1.4rem }
  li { display: flex; align-items: center }
  .survivors { order: -1; width: var(--foot); height: auto; border-width: 0 2px 0 0 }
  .bar { width: calc(var(--share) * var(--bar-room)); height: 1rem; border-radius: 0 4px 4px 0 }
  .price { order: 1; margin-left: 0.25rem }
  .joy-line { inset: 1.4rem auto 0 calc(var(--foot) + var(--share) * var(--bar-room)); border-width: 0 0 0 2px }
}

@media (forced-colors: active) {
  .bar { forced-color-adjust: none; background: CanvasText }
  .ruled-out .bar { background: Canvas; box-shadow: var(--edge) }
  .ruled-out .survivors { border-style: dotted }

  /* The line shows across a bar, and stops short of a price, which it would seem to cross out. */
  .joy-line { background: Canvas }
  .price { justify-self: stretch }
}
