/* Nothing that a tap changes may change a height here, or the next tap could miss its button. */
.sheet { display: grid; gap: 2rem; container-type: inline-size }
hgroup { margin-bottom: 0.75rem }

.rating-row {
  display: grid;
  grid-template-columns: minmax(0, 1fr) 26rem 2.5rem;
  gap: 0.4rem 0.75rem;
  align-items: center;
  padding-block: 0.6rem;
  border-top: 1px solid var(--border);
}
.variety { display: grid; grid-template-columns: minmax(0, 1fr); overflow-wrap: anywhere }
.variety small { white-space: nowrap }

/* The eraser comes and goes, and on a touch screen it's taller than a name. */
.rating-row > button { margin-block: -1rem }

/* The delay keeps this from flashing at every tap when there's a signal. */
.not-saved { margin-inline-start: 0.4rem; animation: appear 0.2s 0.5s backwards }
@keyframes appear { from { opacity: 0 } }

.page-needed { position: sticky; bottom: 4.5rem }

.scale { display: grid; grid-template-columns: repeat(9, 1fr); gap: 3px }
.scale label {
  position: relative;
  display: grid;
  grid-template-columns: 1fr;
  place-content: center;
  place-items: center;
  height: 2.75rem;
  border-radius: var(--radius);
  background: var(--secondary);
  font-weight: 600;
}

/* The radio button covers its label unseen, so it still takes the taps and the keys. */
.scale input { position: absolute; inset: 0; width: 100%; height: 100%; margin: 0; opacity: 0 }
.scale label:has(:enabled):hover { background: var(--accent) }
.scale label:has(:disabled) { background: var(--muted); color: var(--muted-foreground); opacity: 1 }
.scale label:has(input[type]:checked) { background: var(--primary); color: var(--primary-foreground) }
.scale label:has(:focus-visible) { outline: 2px solid var(--ring); outline-offset: 2px }

.hard-or-kind {
  display: grid;
  grid-template-columns: 7rem minmax(0, 1fr);
  gap: 0.75rem;
  place-items: center start;
  max-width: none;
  min-height: 4rem;
  padding: 0.5rem 1rem;
  border-radius: var(--radius);
  background: var(--muted);
  font-variant-numeric: tabular-nums;
}

/* The longest sentence lies unseen under the one that's shown, and sets the height. */
.hard-or-kind::after { content: attr(data-longest); visibility: hidden }
.hard-or-kind::after, .sentence { grid-area: 1 / 2 }

/* A name only goes beside its buttons if that leaves it 16rem, which fits any 15 letters. */
@container (width < 46rem) {
  .rating-row { grid-template-columns: minmax(0, 1fr) 2.5rem }
  .scale { grid-area: 2 / 1 / 3 / 3 }
}
