.toy { display: grid; gap: 0.4rem; text-align: center }
.try { color: var(--faded-ink); font-size: 0.9rem }

.lawn {
  display: flex;
  padding-inline: 0.4rem;
  border: 2px solid var(--ink);
  border-radius: 14px;
  background: linear-gradient(#cfe9ea 46%, var(--green) 0 54%, var(--soil) 0);
}

button { flex: 1; min-width: 0; height: auto; padding: 0; aspect-ratio: 1 / 2.1; display: grid; align-content: start; background: none }
button:hover { background: #fff3 }
button :global(.thing) { width: 100%; height: auto; translate: 0 9%; transition: translate 0.3s }
[aria-pressed="true"] :global(.thing) { translate: 0 110% }

.answer { min-height: 2.4rem; font-size: 1.05rem; font-weight: 700; line-height: 1.7rem }
.answer strong { font-family: var(--font-heading); font-size: 1.6rem }
