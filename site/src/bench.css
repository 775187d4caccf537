.bench {
  --gap: 0.7rem;

  padding: 1rem;
  border: 1px solid #ffffff1a;
  border-radius: 14px;
  background: linear-gradient(#1b2336, #141a29);
}

.primary {
  width: 100%;
  min-height: 2.75rem;
  font-size: 1rem;
  font-weight: 700;
}

h2 {
  font-family: var(--font-heading);
  color: var(--cream);
  font-size: 1.5rem;
  line-height: 1.15;
}

p {
  color: var(--mist);
  line-height: 1.45;
}

/* No column is narrower than its knob's name. */
.knobs {
  display: grid;
  grid-template-columns: repeat(3, 1fr);
  gap: 0.2rem;
  padding: 0.4rem;
  border-radius: 12px;
  background: #0c101b;
  box-shadow: inset 0 2px 8px #000a;
}

.tools {
  display: grid;
  gap: 0.5rem;
  align-content: center;
  padding: 0.3rem;
}

.tools button {
  padding-inline: 0.25rem;
  white-space: normal;
}

.seamless { color: var(--mint) }

.comparison {
  display: grid;
  grid-template-columns: 1fr 1fr;
  gap: 0.5rem;
}

.reading {
  display: grid;
  gap: 0.1rem;
  place-content: start;
  padding: 0.5rem 0.6rem;
  border: 1px solid #ffffff26;
  border-radius: 10px;
  color: var(--cream);
  font-size: 0.85rem;
  text-align: left;
  overflow-wrap: anywhere;
  white-space: normal;
}

.reading[aria-pressed="true"] {
  border-color: var(--amber);
  background: #ffc8571a;
}

.reading small {
  display: flex;
  gap: 0.35rem;
  align-items: center;
  color: var(--slate);
}

.switch {
  align-items: center;
  min-height: 1.75rem;
  color: var(--cream);
}

.chalk [role="status"] { color: var(--amber) }

.invitation { color: var(--mist) }

h2:focus { outline: none }

@media (max-width: 52rem), (max-height: 50rem) {
  .bench { --gap: 0.5rem; padding: 0.75rem }
  .knobs { gap: 0; padding: 0.2rem }

  /* The knobs go in one row, unless large text leaves no room for their names. */
  @media (width >= 20rem) {
    .knobs { grid-template-columns: repeat(5, 1fr) }
    .tools { grid-column: 1 / -1; grid-template-columns: 1fr 1fr }
  }
}

/* Large text on a phone leaves no room for two readings side by side. */
@media (width < 20rem) {
  .comparison { grid-template-columns: 1fr }
}
