aside {
  display: flex;
  flex-wrap: wrap;
  gap: 0 1.25rem;
  align-items: center;
  justify-content: center;
  padding: 0.45rem 1rem;
  background: var(--selected);
  font-size: 0.9rem;
}
