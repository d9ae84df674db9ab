.key {
  color: var(--faded-ink);
  font-size: 0.8rem;
}

.habitats {
  display: grid;
  grid-template-columns: repeat(5, 1fr);
  gap: 2px;
  margin: 0.3rem 0 0.6rem;
  padding: 0;
  font-size: 0.72rem;
  list-style: none;
}

.habitats li {
  display: grid;
  margin: 0;
  padding-top: 0.15rem;
  border-top: 0.5rem solid;
  line-height: 1.25;
}

.habitats small {
  color: var(--faded-ink);
  font-size: inherit;
}

/* The bands keep the map's colors, and only their words take the theme's. */
@media (forced-colors: active) {
  .habitats li {
    forced-color-adjust: none;
  }

  .habitats :is(li, small) {
    color: CanvasText;
  }
}

.islands {
  --border: var(--rule);
  flex: none;

  /* The table otherwise reaches out past its sheet. */
  margin-inline: 0;

  /* The browser otherwise leaves a heading that has the focus half out of view. */
  scroll-padding-inline: 5rem;
}

.islands,
.islands :global(:is(table, thead, th, tbody, tr:not(:hover, :has([aria-current])) td)) {
  background-color: var(--paper);
}

.islands :global(td) {
  height: auto;
  padding-block: 0.2rem;
}

.under-water {
  color: #1d6488;
}
