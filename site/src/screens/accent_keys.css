.keys { display: flex; flex-wrap: wrap; gap: 0.35rem; justify-content: center }
.keys:empty { display: none }
button { min-width: 2.4rem; padding-inline: 0; font: 600 1.15rem var(--font-heading) }
