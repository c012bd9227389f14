.appraisal { display: grid; grid-template-columns: minmax(0, 1fr); gap: 0.4rem; width: min(100%, 44rem); margin: 1.5rem auto 0; padding: 1.2rem clamp(0.7rem, 3vw, 1.5rem); border-radius: 14px; background: var(--cream); color: var(--ink) }
h2 { font-size: 1.5rem }
.owner { display: flex; align-items: center; gap: 0.5rem; font-size: 1.2rem; overflow-wrap: anywhere }
.owner :global(.portrait) { flex: none; width: 2rem; border-radius: 50%; background: var(--seat) }
.summary { color: var(--faded-ink); overflow-wrap: anywhere }

/* The rest of the table's look is in styles/tables.css. */
.appraisal :global(td), .appraisal :global(th) { padding: 0.35rem 0.3rem }

.name { gap: 0.5rem }
.name :global(.thing) { width: 2rem }
.reason { display: block; color: var(--faded-ink); font-size: 0.8rem; line-height: 1.2; white-space: normal }
.gain { color: var(--teal) }
.loss { color: var(--bad-news) }

@media (max-width: 37.5em) {
  /* The second column is the season. This one rule hides both its heading and its cells. */
  .appraisal :global(tr > :nth-child(2)) { display: none }
  .appraisal :global(th button) { gap: 2px; height: auto; min-height: 28px; text-align: end }
  .appraisal :global(th span) { line-height: 1.2; white-space: normal }
}
