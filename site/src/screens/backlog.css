.risk { display: inline-flex; gap: 0.6rem; align-items: center; font-variant-numeric: tabular-nums }
.track { width: clamp(4rem, 14vw, 11rem); height: 0.5rem; overflow: hidden; border-radius: 4px; background: var(--secondary) }
.percent { min-width: 2.2em }
.track span { display: block; height: 100%; background: var(--overdue) }

.pile { display: flex; gap: 0.3rem; align-items: end; margin: 0; padding: 0; list-style: none }
.pile li { display: grid; flex: 1; gap: 0.15rem; min-width: 0; margin: 0; font-size: 0.72rem; text-align: center }
.left { font-size: 0.85rem; font-weight: 600 }

/* The stripes are the edges of a stack of cards. */
.sheets {
  border-bottom: 1px solid var(--input);
  background: repeating-linear-gradient(to top, transparent 0 1px, var(--overdue) 1px 4px);
}
