.year {
  display: grid;
  grid-template-columns: minmax(0, 1fr) 24.5rem;
  align-items: start;
  gap: 1.25rem;
  max-width: 88rem;
  margin: 0 auto;
  padding: 0 1.25rem 1rem;
}

.play-area { container: play-area / inline-size; display: grid; grid-template-columns: minmax(0, 1fr); gap: 0.9rem }

.year.over { grid-template-columns: minmax(0, 1fr); max-width: 68rem; padding-top: 1rem }
.year.covered { grid-template-columns: minmax(0, 1fr); max-width: 56rem }
.year-end { display: grid; justify-items: center; gap: 0.8rem; padding: 3rem 1rem; text-align: center }
.year-end h2 { font-size: 2rem }
.year-end p { max-width: 30rem; color: var(--faded-ink); font-size: 1.1rem }

/* A narrower street is also shorter, which leaves room for the two choices on a low screen.
   The top bar has the same widths, of 88rem and 78rem, so that its edges line up. */
@media (max-height: 740px) {
  .year { max-width: 78rem }
}

/* The notebook goes below the pack. It and the gaps take 28.25rem, so at 1120px the play area beside
   it is down to 668px, which is just enough for decision.css to keep the chart between its buttons.
   From a font size of 22, 52.5em comes first, and leaves the play area about 24rem. */
@media (max-width: 1120px), (max-width: 52.5em) {
  .year { grid-template-columns: minmax(0, 1fr); max-width: 56rem }
}

@media (max-width: 600px) {
  .year { padding-inline: 0.6rem }
}
