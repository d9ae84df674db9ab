.controls {
  display: grid;
  gap: 0.9rem;
}

.slider {
  gap: 0.15rem;
}

.slider > span {
  display: flex;
  justify-content: space-between;
}

.reading {
  font-weight: 400;
  font-variant-numeric: tabular-nums;
}

small {
  color: var(--faded-ink);
}

.shove {
  width: 100%;
  min-height: 3rem;
  font: 700 1.35rem var(--font-heading);
}

/* The sliders are below the fold on a phone, so the button stays in reach of the map. */
@media (width < 56rem) {
  .shove {
    position: fixed;
    z-index: 1;
    inset: auto 1rem 0.75rem;
    width: calc(100% - 2rem);
    box-shadow: 0 2px 12px rgb(0 0 0 / 0.4);
  }
}

/* A low screen has no room for it under the map, so it keeps to a corner, off the dial. */
@media (width < 56rem) and (height < 24rem) {
  .shove {
    right: auto;
    width: auto;
  }
}
