fieldset { display: grid; gap: 0.4rem; min-width: 0 }
.seat { display: grid; grid-template-columns: 2rem 7.5rem minmax(0, 1fr); align-items: center; gap: 0.4rem; min-height: 2.25rem }
.seat > * { width: 100%; min-width: 0; margin: 0 }
.seat > span { padding-inline: 0.7rem }

/* With large text on a phone, a name goes below the rest of its row. */
@media (max-width: 21.2em) {
  .seat { grid-template-columns: 2rem minmax(0, 1fr) }
  .seat > :last-child { grid-column: 2 }
}
