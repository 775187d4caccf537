.shop-window {
  position: relative;
  aspect-ratio: 6 / 5;
  overflow: hidden;
  border-radius: 14px;
  box-shadow: 0 0 0 1px #d9b36c55;
  container-type: inline-size;
}

canvas {
  display: block;
  width: 100%;
  height: 100%;
}

.over,
.set,
.brackets,
.set-number,
.sticker {
  position: absolute;
}

.set {
  inset: 0;
  width: 100%;
  min-height: 0;
  border-radius: 1.2cqw;
  background: none;
  cursor: pointer;
}

.set:focus-visible {
  z-index: 1;
  outline: 3px solid var(--amber);
}

@media (hover: hover) {
  .set:hover {
    z-index: 1;
    box-shadow: 0 0 0 2px var(--amber), 0 0 2cqw #ffc85788;
  }
}

/* A sticker sits on the frame, so that it hides little of the picture. */
.sticker {
  top: 0;
  left: 50%;
  padding: 0.15em 0.6em;
  border-radius: 3px;
  background: var(--mint);
  box-shadow: 0 2px 4px #0008;
  color: #0b2a1e;
  font: 800 max(1.25cqw, 7px) / 1.2 var(--font-sans);
  text-transform: uppercase;
  white-space: nowrap;
  translate: -50% -15%;
  rotate: -3deg;
  animation: stamp 0.2s ease-out;
}

/* A number hangs from its screen's edge. It shrinks with the window, so it can't reach the next. */
.set-number {
  top: calc(100% + 0.2cqw);
  right: 0;
  min-width: 1.2em;
  padding: 0 0.1em;
  border-radius: 0.3em;
  background: #10081c;
  box-shadow: inset 0 0 0 1px #ffc85766;
  color: var(--amber);
  font: 700 min(2.8cqw, 9px + 0.7cqw) / 1.1 var(--font-sans);
  text-align: center;
}

.set-number.beside {
  top: 50%;
  right: auto;
  left: calc(100% + 0.2cqw);
  translate: 0 -50%;
}

/* Only the corners are marked, since a line along the edges would hide the seam. */
.brackets {
  --corner: linear-gradient(#000 0 0) no-repeat;

  inset: -0.6cqw;
  border: 0.65cqw solid white;
  border-radius: 0.6cqw;
  mask: var(--corner) 0 0, var(--corner) 100% 0, var(--corner) 0 100%, var(--corner) 100% 100%;
  mask-size: 3.4cqw 3.4cqw;
  animation: stamp 0.35s ease-out;
}

@keyframes stamp {
  from { scale: 1.5; opacity: 0 }
}
