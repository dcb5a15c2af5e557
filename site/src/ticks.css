.ticks { display: flex; flex-wrap: wrap; gap: .35rem }

/* These are big enough to tap with one hand, while the other holds a shirt. */
.tick {
  width: fit-content;
  min-width: 4.2rem;
  padding: .4rem .65rem;
  border: 1px solid var(--border);
  border-radius: var(--radius);
  background: var(--card);
  font-weight: 600;
  cursor: pointer;
}

.tick:has(:checked) { border-color: var(--primary); background: color-mix(in oklab, var(--primary) 10%, var(--card)) }
