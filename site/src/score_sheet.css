.sheet { display: grid; gap: 2rem }
hgroup { margin-bottom: 0.75rem }

.rating-row {
  display: grid;
  grid-template-columns: minmax(0, 1fr) minmax(0, 26rem) 2.5rem;
  gap: 0.4rem 0.75rem;
  align-items: center;
  padding-block: 0.6rem;
  border-top: 1px solid var(--border);
}
.variety { display: grid; overflow-wrap: anywhere }

/* The delay keeps this from flashing at every tap when there's a signal. */
.not-saved { margin-inline-start: 0.4rem; animation: appear 0.2s 0.5s backwards }
@keyframes appear { from { opacity: 0 } }

.page-needed { position: sticky; bottom: 4.5rem }

.scale { display: grid; grid-template-columns: repeat(9, 1fr); gap: 3px }
.scale label {
  position: relative;
  display: grid;
  grid-template-columns: 1fr;
  place-content: center;
  place-items: center;
  height: 2.75rem;
  border-radius: var(--radius);
  background: var(--secondary);
  font-weight: 600;
}

/* The radio button covers its label unseen, so it still takes the taps and the keys. */
.scale input { position: absolute; inset: 0; width: 100%; height: 100%; margin: 0; opacity: 0 }
.scale label:has(:enabled):hover { background: var(--accent) }
.scale label:has(:disabled) { background: var(--muted); color: var(--muted-foreground); opacity: 1 }
.scale label:has(input[type]:checked) { background: var(--primary); color: var(--primary-foreground) }
.scale label:has(:focus-visible) { outline: 2px solid var(--ring); outline-offset: 2px }

.judgement {
  display: flex;
  gap: 0.75rem;
  align-items: center;
  max-width: none;
  min-height: 4rem;
  padding: 0.5rem 1rem;
  border-radius: var(--radius);
  background: var(--muted);
}

@media (width < 40rem) {
  .rating-row { grid-template-columns: minmax(0, 1fr) 2.5rem }
  .scale { grid-area: 2 / 1 / 3 / 3 }
}
