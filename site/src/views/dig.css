.dig {
  justify-self: center;
  display: flex;
  align-items: center;
  gap: 0.3rem;
  width: auto;
  padding: 0.15rem 0.7rem;
  border: 1.5px solid #c9a883;
  border-radius: 1rem;
  color: var(--cream);
  font-size: 0.85rem;
  font-weight: 700;
  white-space: nowrap;
}

.dig:hover { background: var(--cream); color: var(--ink) }
.done { border-style: dashed; font-weight: 400 }
.digs-left { align-self: center; margin: 0; color: #dcc3a4; font-size: 0.85rem; text-align: center }

.dig-site { text-align: center; overflow-wrap: anywhere }
.dig-site :global(.portrait) { display: block; width: 5rem; margin: 0 auto }
h2 { padding: 0; font-size: 1.5rem }
p { margin-top: 0.6rem }
footer { display: flex; justify-content: center; gap: 0.5rem; margin-top: 1rem }

.finds { display: flex; flex-wrap: wrap; justify-content: center; gap: 0.5rem; margin: 0.8rem 0 0; padding: 0.9rem 0.5rem; border-radius: 14px; background: var(--soil) }
li { display: grid; justify-items: center; width: 6.2rem; margin: 0; padding: 0.4rem 0; border-radius: 10px; background: var(--cream); font-size: 0.8rem; animation: unearth 0.45s calc(var(--order) * 160ms) backwards }
li :global(.thing) { width: 3.6rem }

@keyframes unearth {
  from { opacity: 0; transform: translateY(1.5rem) rotate(12deg) }
}

@media (max-width: 600px) {
  .dig { padding: 0.3rem 0.35rem; font-size: 0.72rem }
}
