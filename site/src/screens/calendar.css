.planner { display: grid; grid-template-columns: minmax(0, 1fr) 20rem; gap: 1.25rem; align-items: start }
.beside { display: grid; gap: 1.25rem }
.weeks { display: grid; grid-template-columns: repeat(7, minmax(0, 1fr)); gap: 0.35rem }
.weekday { color: var(--muted-foreground); font-size: 0.8rem; text-align: center }
.day, .past { min-height: 6.3rem; padding: 0.45rem; border-radius: 8px; font-size: 0.85rem }
.past { color: var(--muted-foreground); background: var(--muted) }

.day {
  display: grid;
  grid-template: auto 1fr auto / minmax(0, 1fr);
  gap: 0.2rem;
  border: 1px solid var(--border);
  line-height: 1.2;
  text-align: start;
  white-space: nowrap;
}

.day:hover { background: var(--muted) }
.day[aria-pressed="true"] { border-color: var(--ring); background: none; box-shadow: 0 0 0 1px var(--ring) }
.date { display: flex; justify-content: space-between; color: var(--muted-foreground) }
.today .date { color: var(--primary-text); font-weight: 700 }
.finish { color: var(--success) }
.finish :global(svg) { display: block; fill: currentColor }
.load { display: grid; align-self: end }
.class { justify-self: start; margin-bottom: 0.15rem; padding: 0.05rem 0.3rem; border-radius: 4px; color: var(--card); background: var(--primary-text); font-size: 0.75rem; font-weight: 600 }
.late { color: light-dark(#ad4c16, var(--overdue)); font-size: 1.1rem; font-weight: 700 }
.late small { color: inherit; font-size: 0.75rem; font-weight: 400 }
.time { color: var(--muted-foreground); font-size: 0.78rem }

.prompts { display: flex; flex-wrap: wrap; gap: 0.3rem; max-height: 17rem; margin: 0; padding: 0; overflow: auto; list-style: none }
.prompts:empty { display: none }

.prompts li {
  margin: 0;
  padding: 0.1rem 0.55rem;
  border-radius: 6px;
  background: color-mix(in srgb, var(--kind, var(--reviews)) 17%, transparent);
  font-size: 0.9rem;
  overflow-wrap: anywhere;
}

.overdue { --kind: var(--overdue) }
.new { --kind: var(--new-words) }
.pair { --kind: var(--pairs) }

@media (width < 68rem) {
  .planner { grid-template-columns: minmax(0, 1fr) }
}

@media (width < 46rem) {
  .weeks { gap: 2px; margin-inline: -0.6rem }
  .day, .past { min-height: 5rem; padding: 0.25rem }
  .late small { display: none }
  .time { font-size: 0.68rem }
  .class { padding-inline: 0.15rem; font-size: 0.62rem }
  .range { font-size: 1.2rem }
}
