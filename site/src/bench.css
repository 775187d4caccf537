.bench {
  --gap: 0.7rem;

  padding: 1rem;
  border: 1px solid #ffffff1a;
  border-radius: 14px;
  background: linear-gradient(#1b2336, #141a29);
}

h2 {
  color: var(--cream);
  font-size: 1.5rem;
  line-height: 1.15;
}

p {
  color: #bcc4d6;
  line-height: 1.45;
}
