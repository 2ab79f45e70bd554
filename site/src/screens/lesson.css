.columns { --gap: 1.25rem; --column-width: 17rem; align-items: stretch }
.readiness { display: grid; grid-template-columns: minmax(0, 1fr); gap: 0.6rem }
.readiness progress { width: 100% }
.ready, .success, .danger { font-weight: 600 }
.lesson-words { display: flex; flex-wrap: wrap; gap: 0.3rem; max-height: 10rem; margin: 0; padding: 0; overflow: auto; list-style: none }
.lesson-words li { margin: 0; padding: 0.1rem 0.55rem; border-radius: 6px; background: var(--secondary); font-size: 0.9rem; overflow-wrap: anywhere }
