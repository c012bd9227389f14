.year {
  display: grid;
  grid-template-columns: minmax(0, 1fr) 24.5rem;
  align-items: start;
  gap: 1.25rem;
  max-width: 88rem;
  margin: 0 auto;
  padding: 0 1.25rem 1rem;
}

.table { container: play-area / inline-size; display: grid; grid-template-columns: minmax(0, 1fr); gap: 0.9rem }

.year.over { grid-template-columns: minmax(0, 1fr); max-width: 68rem; padding-top: 1rem }
.year.covered { grid-template-columns: minmax(0, 1fr); max-width: 56rem }
.year-end { display: grid; justify-items: center; gap: 0.8rem; padding: 3rem 1rem; text-align: center }
.year-end h2 { font-size: 2rem }
.year-end p { max-width: 30rem; color: var(--faded-ink); font-size: 1.1rem }

/* A narrower street is also shorter, which leaves room for the two choices on a low screen. */
@media (max-height: 740px) {
  .year { max-width: 78rem }
}

@media (max-width: 1120px), (max-width: 52.5em) {
  .year { grid-template-columns: minmax(0, 1fr); max-width: 56rem }
}

@media (max-width: 600px) {
  .year { padding-inline: 0.6rem }
}
