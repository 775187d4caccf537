@import "stet/look";

@palette { color: #f5b942; gray: cool }

:root {
  --font-heading: Georgia, "Times New Roman", serif;
  --amber: #ffc857;
  --mint: #7fe3b5;
  --coral: #ff8d78;
  --cream: #f6ecd6;
}

html,
body {
  background: #0b0f1b;
}

/* The window is as large as the screen's height allows, with the bench beside it. */
main {
  --background: #0b0f1b;

  display: grid;
  grid-template:
    "window title" auto
    "window bench" auto
    "window scores" 1fr
    / minmax(0, max(26rem, (100dvh - 2rem) * 1.2)) 22rem;
  gap: 0.75rem 1.5rem;
  align-content: start;
  align-items: start;
  justify-content: center;
  padding: 1rem;
  background: none;
}

.shop-window {
  grid-area: window;
}

.scorecard,
.choices {
  grid-area: scores;
}

.controls {
  display: grid;
  grid-area: bench;
  grid-template-columns: minmax(0, 1fr);
  gap: 0.5rem;
}

main > header {
  display: flex;
  grid-area: title;
  gap: 0;
  align-items: end;
}

main > header > .small { margin: 0 0.25rem 2px }

main dialog {
  --background: #161d2e;

  border-color: #d9b36c88;
  background: var(--background);
}

h1 {
  flex: 1;
  margin: 0;
  color: var(--cream);
  font-size: 1.35rem;
  line-height: 1.05;
}

h1 small {
  display: block;
  color: var(--amber);
  font-size: 0.55em;
  font-style: italic;
}

/* The practice room is trimmed in mint, so that it's never taken for the shop. */
.practice h1 { color: var(--mint) }

main.practice > div.shop-window { box-shadow: 0 0 0 3px var(--mint) }

/* On an upright screen the bench goes under the window, which stays in sight of the knobs. */
@media (max-width: 52rem) and (orientation: portrait), (max-aspect-ratio: 4 / 5) {
  main {
    grid-template: "title" "window" "bench" "scores" / minmax(0, 64dvh);
    gap: 0.5rem;
    padding: 0.5rem;
  }
}

@media (max-height: 30rem) and (orientation: landscape) {
  main {
    grid-template-columns: minmax(0, calc((100dvh - 1rem) * 1.2)) 20rem;
    gap: 0.5rem;
    padding: 0.5rem;
  }
}

@media (orientation: landscape) {
  main > div.shop-window {
    position: sticky;
    top: 0.5rem;
  }
}
