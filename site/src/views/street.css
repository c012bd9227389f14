/* With large text on a phone, styles/large_text.css puts the yards two by two. */
.yard { position: relative; display: grid; grid-template: auto 1fr / minmax(0, 1fr) }
.above { position: relative }

.below {
  display: grid;
  grid-template: auto 1fr minmax(1.7rem, auto) / minmax(0, 1fr);
  gap: 0.3rem;
  padding: 0.3rem 0.7rem 0.4rem;
  border-top: 9px solid var(--grass);
  background:
    radial-gradient(#0002 2px, transparent 3px) 0 0 / 37px 29px,
    radial-gradient(#fff1 2px, transparent 3px) 11px 7px / 53px 41px,
    var(--soil);
  box-shadow: 0 -2px 0 var(--ink), 1px 0 0 var(--soil);
  color: var(--cream);
  transition: border-color 0.9s;
}

h2 { display: flex; flex-wrap: wrap; justify-content: center; align-items: baseline; gap: 0 0.5em; font-size: 1.15rem }
.name { overflow: hidden; text-overflow: ellipsis; white-space: nowrap }
.points { color: var(--yellow) }
.points small { color: inherit; font-family: var(--font-sans); font-size: 0.7em; font-weight: 400 }

.bubble {
  position: absolute;
  top: 4%;
  right: 2%;
  display: flex;
  align-items: center;
  gap: 0.15rem;
  padding: 0.1rem 0.5rem 0.1rem 0.3rem;
  border: 2px solid var(--ink);
  border-radius: 14px 14px 14px 2px;
  background: #fff;
  font-size: 0.9rem;
  transform-origin: bottom left;
  animation: pop 0.35s calc(var(--order) * 110ms) backwards cubic-bezier(0.3, 1.6, 0.6, 1);
}

.bubble.buried { background: var(--teal); color: #fff }
.bubble :global(.thing) { width: 4.3cqw; height: auto }

.capsule {
  display: grid;
  place-content: center;
  min-height: 4.1rem;
  padding: 0.1rem 0.2rem;
  border: 2px solid var(--ink);
  border-radius: 1.5rem;
  background: linear-gradient(#eef3f2, #b9c5c6);
  box-shadow: inset 9px 0 0 var(--seat), inset -9px 0 0 var(--seat);
  color: #4c5557;
}

.nothing { font-size: 0.85rem; text-align: center }
ul { display: flex; flex-wrap: wrap; justify-content: center; margin: 0; padding: 0 8px; list-style: none }
li { width: 1.85rem; margin: 0; animation: sink 0.6s cubic-bezier(0.5, 0, 0.6, 1.3) }
.crowded li { width: 1.25rem }
li :global(.thing) { display: block; width: 100%; height: auto }

@keyframes pop {
  from { opacity: 0; transform: scale(0.3) }
}

@keyframes sink {
  from { opacity: 0; transform: translateY(-5rem) scale(1.8) }
}

@media (max-width: 600px) {
  .above { padding-top: 1.6rem }
  .below { padding: 0.2rem 0.2rem 0.4rem; border-top-width: 6px }
  h2 { font-size: 0.9rem }
  .points small { display: none }
  .bubble { right: 5%; padding: 0 0.3rem 0 0.15rem; font-size: 0.72rem }
  .bubble :global(.thing) { width: 1.5rem }
  .capsule { min-height: 3rem; padding: 0.1rem 0; border-radius: 0.9rem; box-shadow: inset 4px 0 0 var(--seat), inset -4px 0 0 var(--seat) }
  .nothing { padding-inline: 0.4rem; font-size: 0.7rem }
  ul { padding: 0 3px }
  li, .crowded li { width: 1.1rem }
}
