/* What's still sliding in mustn't widen the page. The padding leaves room for a card's sticker. */
.pack { margin-inline: -0.6rem; padding-inline: 0.6rem; overflow-x: clip }

header { display: flex; flex-wrap: wrap; align-items: center; gap: 0.1rem 0.75rem; margin-bottom: 0.7rem }
h2 { font-size: 1.3rem }
.chooser { display: flex; align-items: center; gap: 0.3rem; padding: 0.1rem 0.7rem 0.1rem 0.3rem; border: 2px solid var(--seat); border-radius: 1.2rem; background: var(--wall); font-size: 1.1rem; font-weight: 700; overflow-wrap: anywhere }
.chooser :global(.portrait) { flex: none; width: 1.6rem }
.passing { color: var(--faded-ink); overflow-wrap: anywhere }
.craze { display: flex; align-items: center; gap: 0.3rem; margin-left: auto; color: var(--brick); font-weight: 700; animation: arrive 0.7s }
.craze :global(.thing) { width: 1.8rem }

/* A pack slides in from the side that it was passed from. */
.from-right { --side: 1 }
.cards { display: flex; flex-wrap: wrap; justify-content: center; gap: 0.75rem }

.thing-card {
  position: relative;
  display: grid;
  justify-items: center;
  align-content: space-between;
  gap: 0.2rem;
  width: calc((100% - 3rem) / 5);
  padding: 0.7rem 0.6rem 0.55rem;
  border: 2px solid var(--ink);
  border-radius: 14px;
  background: var(--cream);
  box-shadow: 0 3px 0 var(--ink);
  text-align: center;
  transition: translate 0.15s, background-color 0.15s;
  animation: arrive 0.35s calc(var(--position) * 50ms) backwards;
}

.thing-card:hover { translate: 0 -3px }
.thing-card[aria-pressed="true"] { translate: 0 -6px; background: #ffe7a3; box-shadow: 0 0 0 2px var(--ink), 0 8px 0 var(--ink) }
.thing-card :global(.thing) { width: min(100%, clamp(3rem, 26vh - 7.2rem, 8rem)); height: auto }
.thing-card strong { font-family: var(--font-heading); font-size: 1.1rem; line-height: 1.1 }

.facts { display: flex; flex-wrap: wrap; justify-content: center; align-items: center; gap: 0.1rem 0.45rem; color: var(--faded-ink); font-size: 0.85rem }
.joy { padding: 0 0.45rem; border-radius: 1rem; background: var(--yellow); color: var(--ink) }

.sticker {
  position: absolute;
  top: 0.35rem;
  right: -0.45rem;
  padding: 0.05rem 0.5rem;
  border: 2px solid var(--ink);
  border-radius: 6px;
  background: var(--red);
  color: #fff;
  font-size: 0.8rem;
  font-weight: 700;
  rotate: 10deg;
}

@keyframes arrive {
  from { opacity: 0; transform: translateX(calc(var(--side, -1) * 2.5rem)) rotate(calc(var(--side, -1) * 5deg)) }
}

@media (max-width: 600px) {
  .craze { margin-left: 0 }
  .cards { gap: 0.6rem 0.5rem }
  .thing-card { width: calc((100% - 1rem) / 3); padding: 0.4rem 0.2rem }
  .thing-card :global(.thing) { width: 3.2rem }
  .thing-card strong { font-size: 0.95rem }
  .facts { gap: 0.1rem 0.25rem; font-size: 0.72rem }
  .joy { padding: 0 0.3rem }
}

/* The look lets a pressed button keep its own background, so this one needs its own ink too. */
@media (forced-colors: active) {
  .thing-card[aria-pressed="true"] { color: var(--ink) }
}
