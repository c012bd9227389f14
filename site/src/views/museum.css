.museum { display: grid; grid-template-columns: minmax(0, 1fr); gap: 0.3rem; max-width: 88rem; margin: 0 auto; padding: 1rem 1.25rem 3rem; color: var(--cream) }

/* A case that's scrolled into view stays clear of the standings, which stick to the top. */
:global(:root):has(.museum) { scroll-padding-block: 11rem 0.6rem }

/* Once there's a verdict it sticks there with them, and gets what room a case can spare. */
.scoreboard { display: contents }
.decided { position: sticky; top: 0; z-index: 1; display: grid; grid-template-columns: minmax(0, 1fr); background: var(--gallery) }
:global(:root):has(.museum .decided) { scroll-padding-block: min(18rem, 100dvh - 17.6rem) 0.6rem }

/* With large text on a low screen, the verdict and the standings still leave room to read the tables. */
.decided { max-height: calc(100dvh - 4rem); overflow-y: auto }

header { display: flex; flex-wrap: wrap; align-items: end; gap: 0.8rem 1.5rem }

/* This keeps “Play again” from turning up under a pointer that was aiming for “Unveil everything”. */
.final { justify-content: space-between }

.eyebrow { color: var(--brass); font-size: 0.8rem; letter-spacing: 0.12em; text-transform: uppercase }
h1 { color: var(--cream); font-size: clamp(1.5rem, 4vw, 2.2rem); line-height: 1.25; overflow-wrap: anywhere }
.actions { display: flex; flex-wrap: wrap; align-items: center; gap: 0.5rem }
.actions button:not(.primary) { background: var(--cream); color: var(--ink) }
.record { margin-right: 0.4rem; color: var(--gallery-note); font-size: 0.9rem }

.gallery { display: grid; grid-template-columns: repeat(6, minmax(0, 1fr)); gap: 1.2rem 0.75rem; margin: 0; padding: 0.6rem 0 0; list-style: none }

/* A case's label needs about 12.5em, so a row goes from six cases to four, three and two. Two may
   be as narrow as 9.5em each, which keeps them side by side on the smallest phone. */
@media (max-width: 75em) {
  .gallery { grid-template-columns: repeat(4, minmax(0, 1fr)) }
}

@media (max-width: 51.25em) {
  .gallery { grid-template-columns: repeat(3, minmax(0, 1fr)) }
}

@media (max-width: 37.5em) {
  .gallery { grid-template-columns: repeat(2, minmax(0, 1fr)); column-gap: 0.5rem }
}

@media (max-width: 19em) {
  .gallery { grid-template-columns: minmax(0, 1fr) }
}

/* Below about 1100px the buttons go under the museum's name, and the record then keeps them clear of
   where “Unveil everything” was. museum_buttons.tests measures on both sides of that. */
@media (max-width: 1099px) {
  .record { display: flex; align-items: center; width: 100%; min-height: 3.25rem }
}

/* This makes text smaller, so it goes by the screen alone, where the cases go by the font size. */
@media (max-width: 600px) {
  .museum { padding-inline: 0.6rem }
  .eyebrow { font-size: 0.7rem; letter-spacing: 0.05em }
  .decided h1 { padding-top: 0.3rem; font-size: 1.25rem }
}

/* As the page follows the cases down, “Unveil everything” stays at the foot of a phone's screen. */
@media (max-width: 600px) and (min-height: 481px) {
  :global(:root):has(.museum) { scroll-padding-bottom: 4rem }
  .museum { padding-bottom: 4rem }
  header { row-gap: 0 }
  .unveil { position: fixed; bottom: 0.6rem; left: 50%; z-index: 1; translate: -50%; box-shadow: 0 2px 10px #000 }
}

/* On a phone on its side, the standings are one low row. */
@media (max-height: 480px) and (min-width: 560px) {
  :global(:root):has(.museum) { scroll-padding-top: 5.5rem }
  :global(:root):has(.museum .decided) { scroll-padding-top: 7rem }
  .decided h1 { padding-top: 0.2rem; font-size: 1.1rem }
}
