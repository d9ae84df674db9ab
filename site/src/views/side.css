.side-view {
  position: relative;
  margin: 0;
  border-left: 1px solid #1b3c55;
}

/* Its painter counts on this background, even in forced colors. */
canvas {
  position: absolute;
  width: 100%;
  height: 100%;
  background: var(--deep);
  forced-color-adjust: none;
}

figcaption {
  position: absolute;
  top: 0.15rem;
  right: 0.5rem;
  left: 0.5rem;
  margin: 0;
  color: var(--mist);
  font-size: 0.72rem;
  line-height: 1.05;
  text-align: right;
}

@media (width < 56rem) {
  .side-view {
    height: calc(6.5rem + var(--left-by-card, 0px));
    border-left: none;
  }
}
