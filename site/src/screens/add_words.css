form { max-width: none }
textarea { min-height: 8.5rem; max-height: 16rem; line-height: 1.6 }
.preview { border: 1px solid var(--border); border-radius: var(--radius) }
.preview ul { max-height: 14rem; margin: 0; padding: 0; overflow: auto; list-style: none }

.line {
  display: grid;
  grid-template-columns: 1fr 1fr 7.5rem;
  gap: 0.5rem;
  align-items: center;
  margin: 0;
  padding: 0.3rem 0.75rem;
  overflow-wrap: anywhere;
}

.line > :nth-child(3) { justify-self: end }
li.line { border-top: 1px solid var(--border) }
.headings { color: var(--muted-foreground); font-size: 0.85rem }
