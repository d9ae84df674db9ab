.goals {
  margin: 0;
  padding: 0;
  font-size: 0.82rem;
  list-style: none;
}

li {
  display: grid;
  grid-template-columns: 1rem 4.1rem 1fr auto;
  align-items: center;
  gap: 0.45rem;
  min-height: 1.7rem;
  margin: 0;
  color: var(--faded-ink);
}

b {
  color: var(--ink);
}

.met,
.met b {
  color: #1f6b3f;
}

.link {
  font: inherit;
}
