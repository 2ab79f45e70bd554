@import "stet/look";

@palette { color: #17665c; gray: warm }

:root {
  --radius: 10px;
  --font-size: 16px;
  --font-heading: "Iowan Old Style", "Palatino Linotype", Charter, Georgia, "Liberation Serif", serif;
  --background: light-dark(#faf7f0, #171614);
  --card: light-dark(#fffefb, #22201d);

  /* Each kind of work has one color, on every screen. */
  --overdue: light-dark(#d3692f, #ec8f5a);
  --reviews: light-dark(#1f8073, #55b8a9);
  --pairs: light-dark(#8b5cb8, #b896dc);
  --new-words: light-dark(#4a7fcb, #82abe6);
  --repeats: light-dark(#b5d6cf, #36574f);
}

h1, h2, h3 { font-family: var(--font-heading); letter-spacing: -0.01em }
h1 { font-size: clamp(1.8rem, 4vw, 2.4rem); line-height: 1.12 }
h2 { font-size: 1.4rem }
.brand { margin-inline-start: 0; font-family: var(--font-heading); font-size: 1.15rem }

.panel {
  --background: var(--card);
  display: grid;
  grid-template-columns: minmax(0, 1fr);
  gap: 1rem;
  align-content: start;
  padding: clamp(1rem, 3vw, 1.5rem);
  border: 1px solid var(--border);
  border-radius: 14px;
  background: var(--card);
}

.panel :where(h1, h2, h3, p) { margin: 0 }
.panel :is(tr, th, td) { --row-background: var(--card) }
.panel th { background: var(--card) }

/* A word in the language that's being learned. */
.word { font-family: var(--font-heading); font-size: 1.12em; font-weight: 600; overflow-wrap: anywhere }
