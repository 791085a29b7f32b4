figure { display: grid; gap: 0.25rem; margin: 0 }
ol { display: flex; gap: 2px; margin: 0; padding: 0; max-width: none; list-style: none }
li { position: relative; flex: 1; min-width: 0; margin: 0; text-align: center }

.column {
  display: flex;
  flex-direction: column;
  justify-content: end;
  height: 7rem;
  border-bottom: 2px solid var(--tone);
  background: var(--tone-soft);
  color: var(--tone);
  font-size: 0.85rem;
}
.fill { margin-inline: 15%; border-radius: 3px 3px 0 0; background: var(--tone); print-color-adjust: exact }
