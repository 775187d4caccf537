.scorecard,
.certificate {
  display: grid;
  grid-template-columns: minmax(0, 1fr);
  gap: 0.55rem;
}

.scorecard { padding: 0.3rem 0.4rem 0 }

.legend { color: var(--slate) }

header,
footer {
  display: flex;
  align-items: baseline;
  justify-content: space-between;
}

h2 {
  margin: 0;
  color: var(--cream);
  font-family: var(--font-heading);
  font-size: 1.15rem;
}

.progress { color: var(--slate) }
.rank { color: var(--amber); font: italic 1.05rem var(--font-heading) }

.lamps {
  display: flex;
  gap: 0.3rem;
}

i {
  flex: 1;
  aspect-ratio: 4 / 3;
  border: 2px solid #8a4a48;
  border-radius: 30%;
}

.unlit { border-color: #283047 }
.noticed { border-color: var(--amber) }
.seamless { background: var(--mint); box-shadow: inset 0 0 0 2px var(--night) }

.certificate {
  gap: 0.9rem;
  text-align: center;
}

.certificate h2 {
  color: var(--amber);
  font-size: 2rem;
  line-height: 1.1;
}

/* The button takes the focus, so it stays in sight, or a short screen would scroll down to it.
   Its shadow hides the rows that pass beneath. */
.certificate .primary {
  position: sticky;
  bottom: 0;
  box-shadow: 0 1.25rem 0 1.5rem var(--background);
}

.certificate :global(.small) { scroll-margin-bottom: 5rem }

/* The table of scores. It has no backgrounds, so it has no tint under the pointer either, of which
   only the ends would show. It wraps its words before it would scroll sideways. */
:is(.scorecard, .certificate) :global(:is(div, table, thead, tr, th, td)) { background: none }
:is(.scorecard, .certificate) :global(tr) { --row-background: transparent }
:is(.scorecard, .certificate) :global(:is(th, td)) { white-space: normal }

.scorecard :global(:is(th, td)) {
  height: auto;
  padding-block: 0.25rem;
}

.gauge {
  display: block;
  padding: 0.1rem 0.5rem;
  border-radius: 5px;
  background: #ffffff0d linear-gradient(90deg, #1b5661, #23806f) no-repeat;
  color: var(--cream);
}

/* With large text on a phone, the rows above and below the table wrap, and the table tightens. */
@media (width < 20rem) {
  header,
  footer {
    flex-wrap: wrap;
  }

  :is(.scorecard, .certificate) :global(:is(th, td)) {
    padding-inline: 0.15rem;
    font-size: 0.8rem;
  }

  .gauge { padding-inline: 0.25rem }
}
