.bar { display: flex; gap: 1px; width: 100%; height: 0.7rem; overflow: hidden; border-radius: 4px; background: var(--secondary) }
.bar span { transition: width 0.2s }
.legend { display: flex; flex-wrap: wrap; gap: 0.25rem 1.1rem; margin: 0; padding: 0; font-size: 0.92rem; list-style: none }
.legend li { display: flex; gap: 0.4rem; align-items: center; margin: 0 }
.legend i { width: 0.65rem; height: 0.65rem; border-radius: 3px }
