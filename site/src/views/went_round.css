/* The lines go beside the last card, so that the two choices stay where they were. */
.went-round { flex: 1; display: grid; align-content: center; gap: 0.2rem; min-width: 0; max-width: fit-content; padding: 0.4rem 0.9rem; border: 2px solid var(--rule); border-radius: 14px; background: var(--cream) }
h3 { font-size: 1.1rem }

ol { display: grid; grid-template-columns: auto minmax(0, 1fr); gap: 0.2rem 0.5rem; margin: 0; padding: 0; list-style: none }
li { grid-column: 1 / -1; display: grid; grid-template-columns: subgrid; align-items: center; margin: 0; line-height: 1.2 }
bdi { font-weight: 700; overflow-wrap: anywhere }
.thing-name { white-space: nowrap }

.things { display: flex; justify-content: end }
.things :global(.thing) { width: clamp(1.5rem, 4vh, 2rem) }

@media (max-width: 600px) {
  .went-round { flex-basis: 100%; max-width: 100%; padding-inline: 0.6rem }
  .things :global(.thing) { width: 1.6rem }
}
