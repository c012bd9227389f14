/* What gives way when the text is large on a phone. At the usual font size, 21.2em is 339px, just
   under the smallest phone, so none of this applies there. At a font size of 24 it's 509px. */
@media (max-width: 21.2em) {
  /* The street's yards go two by two. */
  .page .yard { grid-column: span 2 }

  /* The notebook's marks shrink, so that ten still fit in a row. */
  .page .mark { width: max(10px, 0.5rem); height: max(10px, 0.5rem) }

  /* In the New game dialog, a name goes below the rest of its row. */
  .page .seat { grid-template-columns: 2rem minmax(0, 1fr) }
  .page .seat > :last-child { grid-column: 2 }

  /* The standings leave out their portraits. */
  .page .standings li { grid-template-columns: minmax(0, 1fr) }
  .page .standings .portrait { display: none }
}
