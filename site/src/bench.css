.bench {
  --gap: 0.7rem;

  padding: 1rem;
  border: 1px solid #ffffff1a;
  border-radius: 14px;
  background: linear-gradient(#1b2336, #141a29);
}

h2 {
  color: var(--cream);
  font-size: 1.5rem;
  line-height: 1.15;
}

p {
  color: #bcc4d6;
  line-height: 1.45;
}

.knobs {
  display: grid;
  grid-template-columns: repeat(3, minmax(0, 1fr));
  gap: 0.2rem;
  padding: 0.4rem;
  border-radius: 12px;
  background: #0c101b;
  box-shadow: inset 0 2px 8px #000a;
}

.tools {
  display: grid;
  gap: 0.5rem;
  align-content: center;
  padding: 0.3rem;
}
