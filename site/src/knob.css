.knob {
  display: grid;
  gap: 0.15rem;
  justify-items: center;
  padding: 0.3rem 0.15rem;
  border-radius: 10px;
  user-select: none;
  transition: background 0.3s, box-shadow 0.3s;
}

.lit {
  background: #ffc85722;
  box-shadow: 0 0 0 1px var(--amber), 0 0 18px #ffc85744;
}

.dial {
  width: min(100%, 4.6rem);
  border-radius: 10px;
  cursor: grab;
  touch-action: none;
}

.dial:active { cursor: grabbing }

svg { display: block; width: 100% }
.notch { stroke: #56607a; stroke-width: 3; stroke-linecap: round }
.passed { stroke: var(--amber) }
.grip { transition: rotate 0.08s ease-out }
.knurl { fill: #e3d7bb; stroke: #a2946f; stroke-width: 5; stroke-dasharray: 4.45 }
.pointer { stroke: #c0392b; stroke-width: 5; stroke-linecap: round }
.cap { fill: #22201f; stroke: #8f8363; stroke-width: 2 }
text { fill: #a9a291; font-size: 20px; font-weight: 700; text-anchor: middle }
.turned text { fill: var(--amber) }

.name {
  color: var(--cream);
  font-size: 0.75rem;
}

.nudges {
  display: flex;
  gap: 2px;
  width: min(100%, 5.2rem);
}

button {
  flex: 1;
  min-width: 0;
  min-height: 1.9rem;
  padding: 0;
  touch-action: manipulation;
}
