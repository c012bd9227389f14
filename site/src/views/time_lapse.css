.time-lapse { display: grid; align-content: center; gap: 1.2rem; max-width: 64rem; min-height: 100dvh; margin: 0 auto; padding: 1.2rem; color: var(--cream); text-align: center }
h1 { color: var(--brass); font-size: clamp(4rem, 14vw, 8rem); font-variant-numeric: lining-nums tabular-nums; line-height: 1 }
p { font-size: 1.15rem }

.time-lapse :global(.house) { margin-top: 3cqw }
.time-lapse :global(.child) { opacity: calc(1 - var(--gone) * 5) }
.time-lapse :global(.tree) { transform-origin: 181px 139px; transform: translateX(calc(var(--gone) * -26px)) scale(calc(1 + var(--gone))) }

.ground { grid-column: 1 / -1; display: flex; justify-content: space-around; padding: 3cqw 0; border-top: 1.1cqw solid var(--grass); background: var(--soil); box-shadow: 0 -2px 0 var(--ink); transition: border-color 0.9s }

/* The capsules rust. */
i { width: 14cqw; height: 5cqw; border: 2px solid var(--ink); border-radius: 2.5cqw; background: #cfd8d8; box-shadow: inset 1.2cqw 0 0 var(--seat), inset -1.2cqw 0 0 var(--seat); filter: sepia(var(--gone)) brightness(calc(1 - var(--gone) * 0.35)) }
