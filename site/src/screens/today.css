.hero { padding: clamp(1.25rem, 4vw, 2.5rem) }
.date { color: var(--primary-text); font-size: 0.85rem; font-weight: 600; letter-spacing: 0.06em; text-transform: uppercase }
.start { justify-self: start; min-width: 11rem; min-height: 2.9rem; margin-top: 0.5rem }
.columns { --gap: 1.25rem; --column-width: 17rem; align-items: stretch }
.standing { display: grid; grid-template-columns: 4.5rem 1fr 2.2rem; gap: 0.5rem; align-items: center }
.standing progress { width: 100%; min-width: 0 }
.standing .number { text-align: end }
