.welcome { display: grid; align-content: center; gap: 1.3rem; max-width: 64rem; min-height: 100dvh; margin: 0 auto; padding: 1.2rem }
hgroup { text-align: center }
h1 { color: var(--brick); font-size: clamp(2rem, 6.5vw, 3.8rem); line-height: 1.1; text-shadow: 0.04em 0.04em 0 var(--yellow) }
hgroup p { margin-top: 0.3rem; color: var(--faded-ink); font-size: 1.15rem }
.lost-game, .best-total { display: inline-block; margin-inline: 0.25rem; color: var(--ink); font-size: 1rem; font-weight: 700 }
.lost-game { color: var(--bad-news) }

.ground { grid-column: 1 / -1; display: grid; grid-template-columns: repeat(12, 1fr); gap: 1cqw; padding: 1.5cqw 2cqw; border-top: 1.1cqw solid var(--grass); background: #8b6142; box-shadow: 0 -2px 0 var(--ink) }
.ground :global(.thing) { width: 100%; height: auto }
.ground :global(.thing:nth-child(even)) { margin-top: 1.6cqw }

.lesson { display: grid; grid-template-columns: 1fr 1.1fr; align-items: center; gap: 1.3rem 2.5rem }
.start { display: flex; flex-wrap: wrap; justify-content: center; gap: 0.7rem }
.start > button { max-width: 100% }
.friends { background: var(--cream); color: var(--ink) }
.start > div { width: 100%; text-align: center }

/* The rules and the lunch boxes no longer fit side by side. */
@media (max-width: 760px) {
  .lesson { display: contents }
  .lesson > :global(.toy) { order: 1 }
  .ground { grid-template-columns: repeat(6, 1fr); column-gap: 4cqw }
}
