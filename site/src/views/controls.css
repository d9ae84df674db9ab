.controls {
  display: grid;
  gap: 0.9rem;
}

.slider {
  gap: 0.15rem;
}

.slider > span {
  display: flex;
  justify-content: space-between;
}

.reading {
  font-weight: 400;
  font-variant-numeric: tabular-nums;
}

small {
  color: var(--faded-ink);
}

.shove {
  width: 100%;
  min-height: 3rem;
  font: 700 1.35rem var(--font-heading);
}
