fieldset { display: grid; gap: 0.4rem; min-width: 0 }

/* With large text on a phone, styles/large_text.css puts this on two lines. */
.seat { display: grid; grid-template-columns: 2rem 7.5rem minmax(0, 1fr); align-items: center; gap: 0.4rem; min-height: 2.25rem }
.seat > * { width: 100%; min-width: 0; margin: 0 }
.seat > span { padding-inline: 0.7rem }
