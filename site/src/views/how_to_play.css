.basics { display: grid; gap: 0.6rem; margin: 0; padding: 0; font-size: 1.05rem; list-style: none; counter-reset: step }
.basics li { display: flex; gap: 0.7rem; margin: 0; counter-increment: step }

.basics li::before {
  content: counter(step);
  flex: none;
  display: grid;
  place-content: center;
  width: 1.6rem;
  height: 1.6rem;
  border-radius: 50%;
  background: var(--ink);
  color: var(--cream);
  font-size: 0.9rem;
  font-weight: 700;
}

.how-to-play { width: min(38rem, 100vw - 1.5rem); max-width: none }
.how-to-play[open] { display: grid; gap: 0.8rem }
.how-to-play > :global(*) { margin: 0 }
header { display: flex; justify-content: space-between; align-items: center }
h2 { font-size: 1.5rem }
ul { padding-left: 1.2rem; font-size: 0.92rem }
