.practice, form { display: grid; gap: 1.25rem; align-content: start; width: 100%; max-width: 46rem }
.practice { margin-inline: auto; padding: clamp(0.75rem, 3vw, 3rem) 1rem }
.progress { display: flex; gap: 1rem; align-items: center; white-space: nowrap }
.progress progress { flex: 1; min-width: 0 }
.cards { display: grid; grid-template-columns: repeat(auto-fit, minmax(min(17rem, 100%), 1fr)); gap: 1rem }
form > .cards { order: -1 }
.actions { margin-top: 0.25rem; display: grid; gap: 0.5rem; justify-content: center }
.actions .primary { min-width: 13rem; min-height: 2.9rem }
.hint { margin: 0; color: var(--muted-foreground); font-size: 0.85rem; text-align: center }

.answer {
  width: 100%;
  max-width: 28rem;
  height: auto;
  padding: 0.4rem;
  border: 0;
  border-bottom: 2px solid var(--input);
  border-radius: 0;
  outline: 0;
  background: none;
  box-shadow: none;
  font: 600 1.7rem var(--font-heading);
  text-align: center;
}

.answer:focus { border-color: var(--ring); box-shadow: 0 2px 0 var(--ring) }
.answer:focus::placeholder { opacity: 0.45 }
.answer::placeholder { font-size: 1.2rem; font-style: italic; font-weight: 400 }
