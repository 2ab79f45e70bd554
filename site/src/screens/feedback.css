p { margin: 0 }
.solution { font-size: 1.9rem; line-height: 1.2 }
.returns { padding: 0.15rem 0.75rem; border-radius: 1rem; background: var(--secondary); font-size: 0.85rem }
.link { font-size: 0.9rem }
