.axis,
.tree button {
  display: grid;
  grid-template-columns: 11.4rem 1fr;
  padding: 0 0.6rem 0 0.2rem;
  font-size: 0.78rem;
}

.axis {
  color: var(--faded-ink);
}

.axis div {
  display: flex;
  justify-content: space-between;
}

.axis div span {
  display: flex;
  justify-content: center;
  width: 0;
}

/* The rows share the height that there is, so that a large tree still fits. */
.tree {
  display: grid;
  flex: 1;
  grid-auto-rows: minmax(0.85rem, 1.6rem);
  align-content: start;
  min-height: 0;
  margin: 0;
  padding: 0;
  list-style: none;
}

.tree li {
  min-height: 0;
  margin: 0;
}

.tree button {
  grid-template-rows: 100%;
  gap: 0;
  width: 100%;
  height: 100%;
  min-height: 0;
  border-radius: 3px;
  line-height: 1;
}

.tree button:hover,
.in-line button {
  background: #efe3c4;
}

.tree button[aria-pressed="true"] {
  background: #f7d79a;
}

.name {
  display: flex;
  align-items: center;
  gap: 0.3rem;
  height: 100%;
  font-weight: 700;
  white-space: nowrap;
}

.name :global(svg) {
  flex: none;
  width: 1.5rem;
  height: 100%;
}

.extinct .name {
  color: var(--faded-ink);
  font-weight: 400;
}

.extinct :global(svg),
.extinct .life {
  opacity: 0.55;
}

.lane {
  position: relative;
  height: 100%;
}

.descent,
.life {
  position: absolute;
  pointer-events: none;
}

.descent {
  bottom: 50%;
  border-left: 1px solid #968a73;
}

.in-line .descent {
  border-left: 2px solid var(--ink);
}

.life {
  top: calc(50% - 3px);
  min-width: 4px;
  height: 6px;
  border-radius: 0 3px 3px 0;
}

@media (pointer: coarse), (width < 56rem) {
  .tree {
    grid-auto-rows: 1.75rem;
  }
}

/* A line crosses other species' rows, so they all keep the theme's background, and only the name
   marks a chosen one. */
@media (forced-colors: active) {
  /* A line is measured in lanes, so those have to be as high as their rows. */
  .tree button {
    border: none;
  }

  .tree button[aria-pressed="true"] {
    background: ButtonFace;
  }

  [aria-pressed="true"] .name {
    background: Highlight;
    color: HighlightText;
  }

  .tree .descent {
    border-color: ButtonText;
  }

  /* Its color is the key to the map, and its edge shows against any theme. */
  .tree .life {
    forced-color-adjust: none;
    border: 1px solid ButtonText;
    opacity: 1;
  }
}
