.unit {
  padding-left: 0.2rem;
  color: var(--faded-ink);
  font-size: 0.78rem;
}

.story {
  flex: 1;
  min-height: 0;
  margin: 0;
  padding: 0;
  overflow-y: auto;
  list-style: none;
}

li {
  margin: 0;
}

button {
  display: flex;
  align-items: baseline;
  gap: 0.5rem;
  width: 100%;
  min-height: 0;
  padding: 0.25rem 0.4rem 0.25rem 0.2rem;
  border-radius: 3px;
  outline-offset: -2px;
  font-size: 0.82rem;
  line-height: 1.3;
}

button:hover,
.on-journey button {
  background: #efe3c4;
}

.when {
  flex: 0 0 1.9rem;
  color: var(--faded-ink);
  font-variant-numeric: tabular-nums;
  text-align: right;
}

.sentence {
  flex: 1;
}

.mark {
  display: flex;
  flex: 0 0 1rem;
  align-self: center;
}

.later span {
  opacity: 0.5;
}

@media (pointer: coarse), (width < 56rem) {
  button {
    padding-block: 0.45rem;
  }
}

/* The page scrolls on a phone, and mustn't grow with the story. */
@media (width < 56rem) {
  .story {
    flex: none;
    height: 55svh;
  }
}
