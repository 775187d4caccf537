@import "stet/look";

@palette { color: #f5b942; gray: cool }

:root {
  --font-heading: Georgia, "Times New Roman", serif;
  --amber: #ffc857;
  --mint: #7fe3b5;
  --cream: #f6ecd6;
  --night: #0b0f1b;

  /* Muted text: the first is for sentences, and the second for captions. */
  --mist: #bcc4d6;
  --slate: #a9b2c7;
}

html,
body {
  background: var(--night);
}

/* The title, and the buttons beside it. */
main > header {
  display: flex;
  gap: 0;
  align-items: end;
}

main > header > .small {
  flex-shrink: 1;
  margin: 0 0.25rem 2px;
  white-space: normal;
}

h1 {
  flex: 1;
  margin: 0;
  color: var(--cream);
  font-size: 1.35rem;
  line-height: 1.05;
}

h1 small {
  display: block;
  color: var(--amber);
  font-size: 0.55em;
  font-style: italic;
}

/* Only large text makes a window this few rems wide, so the buttons go under the title. The sheets
   in src/ make room for it at the same width. */
@media (width < 20rem) {
  main > header {
    flex-wrap: wrap;
    justify-content: end;
  }

  main > header > h1 { flex-basis: 100% }
}

main dialog {
  --background: #161d2e;

  border-color: #d9b36c88;
  background: var(--background);
}

@media (max-width: 22rem), (max-height: 19rem) {
  main dialog {
    max-width: calc(100% - 0.5rem);
    max-height: calc(100% - 1rem);
    margin: auto;
    padding: 0.75rem;
  }
}

/* The practice room is trimmed in mint, so that it's never taken for the shop. */
.practice h1 { color: var(--mint) }

main.practice div.shop-window { box-shadow: 0 0 0 3px var(--mint) }

/* There are three layouts. The picture needs half the width of the largest that would fit the
   screen, which is min(50vw, 60vh), and 200 px at least. Each layout takes over where the one
   before couldn't leave it that much, allowing 18px for a scroll bar. */

/* In the first, the window is as large as the screen's height allows, with the bench beside it. */
main {
  --background: var(--night);

  display: grid;
  grid-template:
    "window title" auto
    "window bench" auto
    "window scores" 1fr
    / minmax(0, max(26rem, (100dvh - 2rem) * 1.2)) 22rem;
  gap: 0.75rem 1.5rem;
  align-content: start;
  align-items: start;
  justify-content: center;
  padding: 1rem;
  background: none;
}

main > header {
  grid-area: title;
}

.stage {
  grid-area: window;
}

.scorecard,
.choices {
  grid-area: scores;
}

.controls {
  display: grid;
  grid-area: bench;
  grid-template-columns: minmax(0, 1fr);
  gap: 0.5rem;
}

@media (orientation: landscape) {
  .stage {
    position: sticky;
    top: 0.5rem;
  }
}

/* The second has a narrower bench. The first needs 25.5rem beside the picture: a bench of 22rem, a
   gap of 1.5rem, and 1rem of padding at each side. */
@media (max-height: 30rem) and (orientation: landscape),
  (max-width: calc(25.5rem + 18px + max(200px, min(50vw, 60vh)))) {
  main {
    grid-template-columns: minmax(0, max(200px, (100dvh - 1rem) * 1.2)) 20rem;
    gap: 0.5rem;
    padding: 0.5rem;
  }
}

/* The third is for an upright or narrow screen, and has the bench under the window. The second
   needs 21.5rem beside the picture: a bench of 20rem, a gap of 0.5rem, and 0.5rem of padding at
   each side. */
@media (max-width: 52rem) and (orientation: portrait),
  (max-aspect-ratio: 4 / 5),
  (max-width: calc(21.5rem + 18px + max(200px, min(50vw, 60vh)))) {
  :root { --picture-width: max(200px, 64dvh) }

  main {
    display: flex;
    flex-direction: column;
    gap: 0.5rem;
    align-items: stretch;
    max-width: calc(max(var(--picture-width), 22rem) + 1rem);
    margin-inline: auto;
    padding: 0.5rem;
  }

  .stage { position: static }

  .stage > .shop-window {
    max-width: var(--picture-width);
    margin-inline: auto;
  }

  /* The knobs are a scroll away here, so the window stays in sight if that leaves room for them. */
  @media (orientation: landscape) and (min-height: 19rem) {
    html { scroll-padding-top: calc(var(--picture-width) / 1.2 + 0.5rem) }

    .stage {
      position: sticky;
      top: 0;
      z-index: 1;
      margin: -0.25rem -0.5rem;
      padding: 0.25rem 0.5rem;
      background: var(--background);
    }
  }
}
