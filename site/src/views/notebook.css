.notebook { display: grid; grid-template-columns: minmax(0, 1fr); gap: 0.5rem; padding: 0.8rem 0.9rem; border: 2px solid var(--ink); border-radius: 14px; background: var(--cream) }
h2 { font-size: 1.3rem }
.rule { font-size: 1.05rem; font-weight: 700 }

/* The rest of the table's look is in styles/tables.css. */
.notebook :global(td), .notebook :global(th) { height: auto; padding: 0.27rem 0.25rem; font-size: 0.9rem }
.notebook :global(tr:has(.held)) { --row-background: #fdf1d0 }
.notebook :global(tr:has(.chosen)) { --row-background: #ffe294 }

.name { gap: 0.4rem }
.name :global(.thing) { width: 1.8rem; height: 1.8rem }
.held { font-weight: 700 }

.marks { display: flex; gap: 2px }
.mark { flex: none; box-sizing: border-box; width: 0.75rem; height: 0.75rem; border: 1.5px solid var(--ink); border-radius: 2px }
.mark.enjoyed { border-radius: 50%; background: var(--yellow) }
.mark.own { background: #2fb3a6 }
.mark.elsewhere { background: var(--ink) }
.mark.unknown { border-color: #ad9a7c; border-radius: 50% }

.legend { display: grid; grid-template-columns: 1fr 1fr; gap: 0.1rem 0.8rem; margin: 0; padding: 0; font-size: 0.85rem }
.legend li { display: flex; align-items: center; gap: 0.35rem; margin: 0 }
.hint { color: var(--faded-ink); font-size: 0.8rem }

/* The next two queries agree at the usual font size. This one makes text smaller, so it goes by the
   screen alone. */
@media (max-width: 600px) {
  .notebook :global(td), .notebook :global(th) { font-size: 0.8rem }
}

/* This one makes room, so it follows the font size. In styles/large_text.css, the marks shrink again. */
@media (max-width: 37.5em) {
  .notebook { padding-inline: 0.75rem }
  .mark { width: 0.625rem; height: 0.625rem }
}

@media (forced-colors: active) {
  .mark { forced-color-adjust: none; border-color: CanvasText; border-radius: 0 }
  .mark.enjoyed { background: CanvasText }
  .mark.own { background: CanvasText; box-shadow: inset 0 0 0 2px Canvas }
  .mark.elsewhere { background: linear-gradient(135deg, Canvas 45%, CanvasText 0) }
  .mark.unknown { border-color: CanvasText }
}
