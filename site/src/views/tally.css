.tally {
  display: grid;
  grid-template-columns: repeat(5, 1fr);
  margin: 0;
  padding: 0.5rem 0;
  border-block: 1px solid var(--rule);
  text-align: center;
}

.tally div {
  display: flex;
  flex-direction: column-reverse;
}

dt {
  margin: 0;
  color: var(--faded-ink);
  font-size: 0.75rem;
}

dd {
  margin: 0;
  font: 700 1.5rem/1.1 var(--font-heading);
}
