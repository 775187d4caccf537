/* The time has a column of its own width, so the buttons don't move under the pointer. */
.stepper {
  display: grid;
  grid-template-columns: 1fr 4.5rem 1fr;
  align-items: center;
}

/* Quick taps are steps, and not a zoom. */
button {
  padding-inline: 0.25rem;
  white-space: normal;
  touch-action: manipulation;
}

span {
  color: var(--cream);
  font-variant-numeric: tabular-nums;
  text-align: center;
}

/* With large text on a phone, the icons go so that the words fit. */
@media (width < 20rem) {
  .stepper { grid-template-columns: 1fr 3.75rem 1fr }
  button :global(svg) { display: none }
}
