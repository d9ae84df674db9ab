.timeline {
  display: flex;
  align-items: center;
  gap: 0.9rem;
  min-height: var(--bar-height);
  padding: 0 1rem;
}

.play {
  min-width: 6.2rem;
}

input {
  flex: 1;
  min-width: 0;
}

.years {
  min-width: 8.6rem;
  font: 600 1.1rem var(--font-heading);
  font-variant-numeric: tabular-nums;
  text-align: right;
}

@media (width < 72rem) {
  .skip {
    display: none;
  }
}

@media (width < 36rem) {
  .timeline {
    flex-wrap: wrap;
    justify-content: space-between;
    gap: 0.2rem 0.9rem;
    padding-block: 0.4rem;
  }

  input {
    flex-basis: 100%;
    order: -1;
  }
}
