.choices {
  display: grid;
  grid-template-columns: minmax(0, 4fr) minmax(0, 3fr);
  gap: 0.55rem;
  align-items: end;
  padding: 0.3rem 0.4rem 0;
}

p {
  grid-column: 1 / -1;
  margin: 0;
  color: var(--mint);
}

select { width: 100% }

/* Large text on a phone leaves no room for two lists side by side. */
@media (width < 20rem) {
  .choices { grid-template-columns: minmax(0, 1fr) }
}
