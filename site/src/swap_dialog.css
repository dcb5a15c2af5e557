.shirts { display: flex; flex-wrap: wrap; gap: .35rem }

/* Like the ticks, these are tapped with one hand. */
.shirts label { min-width: 4.2rem; padding: .4rem .65rem; border: 1px solid var(--border); border-radius: var(--radius); cursor: pointer }
.shirts label:has(:checked) { border-color: var(--primary) }
.spares button { min-height: 2.5rem }
