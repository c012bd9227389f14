.case { display: grid; grid-template-rows: auto 1fr; min-width: 0; margin: 0 }

.glass {
  position: relative;
  display: grid;
  place-items: end center;
  height: 7.4rem;
  margin: 0 0.8rem;
  overflow: hidden;
  border: 2px solid #a9cfc977;
  border-bottom: 0;
  border-radius: 3.2rem 3.2rem 0 0;
  background:
    linear-gradient(110deg, transparent 12%, #fff2 13% 19%, transparent 20%),
    radial-gradient(ellipse at 50% 70%, #ffeeb8d0, #ffe9a840 55%, #ffffff08 80%);
}

.glass > :global(.thing) { width: 6rem; margin-bottom: 0.15rem; filter: drop-shadow(0 3px 2px #0006) }
.lost .glass { background: #ffffff08 }
.lost .glass > :global(.thing) { filter: brightness(0) invert(1); opacity: 0.13 }

.drape { position: absolute; inset: 0; width: 100%; height: 100%; transition: translate 0.6s ease-in }
.unveiled .drape { translate: 0 -101% }

.ribbon { position: absolute; inset: -0.95rem 0 auto; line-height: 0.95rem; background: var(--brass); color: var(--ink); font-size: 0.68rem; font-weight: 700; letter-spacing: 0.08em; text-align: center; text-transform: uppercase }

.plinth { display: grid; min-height: 9.6rem; border-top: 0.95rem solid #8a6238; border-radius: 3px 3px 6px 6px; background: #f3ead6; box-shadow: 0 8px 14px #0006; color: var(--ink) }
.lost .plinth { background: #cfcdbd }
.label { position: relative; display: grid; grid-template-rows: auto 1fr; gap: 0.15rem; padding: 0.4rem 0.55rem; animation: appear 0.5s 0.2s backwards }
h3 { font-size: 1.1rem }
.caption { color: #5f4d3e; font-family: Georgia, "Liberation Serif", serif; font-size: 0.85rem; font-style: italic; line-height: 1.2 }
.sum { font-size: 0.72rem }

.sale { display: flex; justify-content: space-between; align-items: center; gap: 0.3rem }
.price { font-family: var(--font-heading); font-size: 1.75rem; line-height: 1.2 }
.lost .price { font-size: 1.15rem }
.lenders { display: flex; flex-wrap: wrap; justify-content: end; gap: 2px; margin: 0; padding: 0; list-style: none }
.lenders li { width: 1.9rem; margin: 0 }
.lenders :global(.portrait) { display: block; width: 100%; border-radius: 50%; background: var(--seat) }

@keyframes appear {
  from { opacity: 0 }
}

/* A phone on its side only has room for a low case. */
@media (max-height: 480px) {
  .glass { height: 4rem }
  .glass > :global(.thing) { width: 3.4rem }
  .plinth { min-height: 8rem }
}
