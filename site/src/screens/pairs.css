.pairs { display: grid; grid-template-columns: repeat(auto-fill, minmax(min(24rem, 100%), 1fr)); gap: 1.25rem; outline: 0 }
.sides { display: grid; grid-template-columns: 1fr 1fr }
.side { display: grid; align-content: start; padding: 0.75rem 0.5rem; text-align: center; overflow-wrap: anywhere }
.side + .side { border-inline-start: 1px dashed var(--input) }
.spelling { font-size: clamp(1.2rem, 4vw, 1.7rem) }
.steps { display: grid; grid-template-columns: repeat(3, 1fr); gap: 0.3rem; margin: 0; padding: 0; list-style: none }
.steps li { margin: 0; padding-top: 0.3rem; border-top: 5px solid var(--accent); color: var(--muted-foreground); font-size: 0.85rem; text-align: center }
.steps .reached { border-color: var(--pairs) }
.steps [aria-current] { color: var(--foreground); font-weight: 600 }
.foot { display: grid; grid-template-columns: 1fr auto; gap: 0.5rem; align-items: center }
