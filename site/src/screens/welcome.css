.welcome {
  display: grid;
  grid-template-columns: repeat(auto-fit, minmax(min(24rem, 100%), 1fr));
  gap: 2rem 3.5rem;
  align-items: start;
  padding-top: clamp(0rem, 3vw, 2.5rem);
}

.pitch { display: grid; gap: 1.6rem }
.pitch > * { margin: 0 }
h1 { font-size: clamp(2.4rem, 6vw, 3.8rem); line-height: 1.04 }
h1 em { color: var(--primary-text) }
footer { margin-top: 2.5rem; font-size: 0.9rem }
.lead { color: var(--muted-foreground); font-size: 1.12rem }
.examples { display: grid; grid-template-columns: repeat(3, 1fr); gap: 0.6rem; padding: 0; list-style: none }

.examples li {
  display: grid;
  gap: 0.6rem;
  justify-items: center;
  margin: 0;
  padding-bottom: 0.9rem;
  border: 1px solid var(--border);
  border-radius: 6px;
  background: var(--card);
  box-shadow: 0 6px 14px -8px #0005;
  rotate: -2deg;
}

.examples li:nth-child(2) { rotate: 1.5deg; translate: 0 0.3rem }
.prompt { width: 100%; padding: 0.45rem; border-bottom: 1.5px solid var(--overdue); text-align: center }

@media (width < 30rem) {
  .examples { gap: 0.3rem; font-size: 0.9rem }
  .badge { font-size: 0.7rem }
}
