.picker { display: grid; gap: 0.6rem }
.picker input[type="range"] { width: 100%; min-width: 0 }
.daily { display: flex; flex-wrap: wrap; gap: 0 1rem; justify-content: space-between }
.weekday { display: grid; grid-template-columns: 2.5rem 1fr 3.6rem; gap: 0.5rem; align-items: center }
.amount { color: var(--muted-foreground); font-variant-numeric: tabular-nums; text-align: end }
