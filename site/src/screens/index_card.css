.index-card {
  display: grid;
  grid-template-rows: auto 1fr;
  overflow: hidden;
  border: 1px solid var(--border);
  border-radius: 12px;
  background: var(--card);
  box-shadow: 0 5px 0 -2px var(--card), 0 6px 0 -2px var(--border), 0 22px 34px -20px #0006;
  text-align: center;
  overflow-wrap: anywhere;
}

[data-grade="right"] { --grade: var(--success); --grade-soft: var(--success-soft) }
[data-grade="slipped"] { --grade: var(--warning); --grade-soft: var(--warning-soft) }
[data-grade="missed"] { --grade: var(--destructive); --grade-soft: var(--destructive-soft) }

.top { padding: 1.2rem 1.25rem 1.3rem; border-bottom: 2px solid var(--grade, var(--overdue)); background: var(--grade-soft, none) }
.tag { color: var(--grade, var(--muted-foreground)); font-size: 0.85rem; font-weight: 700; letter-spacing: 0.08em; text-transform: uppercase }
.prompt { margin: 0.4rem 0 0; font-size: clamp(1.8rem, 6vw, 2.7rem); line-height: 1.15 }
.body { display: grid; gap: 0.7rem; place-items: center; align-content: center; min-height: clamp(6rem, 22vw, 12rem); padding: 1.25rem }

@media (prefers-reduced-motion: no-preference) {
  .index-card:not([data-grade]) { animation: deal 0.22s ease-out }
}

@keyframes deal { from { opacity: 0; translate: 0 0.8rem; rotate: 1deg } }
