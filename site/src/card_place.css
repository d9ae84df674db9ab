/* card_place.stet says when the card is chosen, afloat or map-first. `.note` is the card itself. */

:global(:root) {
  --card-height: 8.25rem;
  --long-card-height: 13rem;
  --tallest-card: min(var(--long-card-height), 100svh - 5rem);
  --covered-foot: 0px;
}

/* A long card would fill a window this small, so it scrolls inside. */
@media (width < 30rem) and (height < 24rem) {
  :global(:root) {
    --tallest-card: var(--card-height);
  }
}

/* A card that sticks to the screen's foot can't leave its parent's box. With no box here, that's the
   whole stage. With one, the card stays off the map. */
.under-map:not(.map-first) {
  display: contents;
}

/* Beside the notebook, the card and the side view share a band of fixed height, and stick together
   as the stage scrolls. */
.band {
  display: grid;
  grid-template: var(--card-height) / minmax(0, 1.15fr) minmax(0, 1fr);
  border-top: 1px solid #1b3c55;
}

.chosen .band {
  position: sticky;
  bottom: 0;
  background: var(--deep);
}

@media (width < 72rem) {
  .band {
    grid-template: 10rem / minmax(0, 1.6fr) minmax(0, 1fr);
  }
}

/* On a phone the band has no box, so the card sticks without the side view. */
@media (width < 56rem) {
  .band {
    display: contents;
  }

  .band :global(.note) {
    height: var(--card-height);
    border-top: 1px solid #1b3c55;
  }

  .chosen :global(.note) {
    position: sticky;
    z-index: 1;
    bottom: 0;
    height: auto;
    min-height: min(var(--card-height), 30svh);
    max-height: var(--tallest-card);
    background: var(--deep);
  }

  .afloat :global(.note) {
    position: fixed;
    inset: auto 0 0;
    min-height: 7rem;
  }

  /* The side view fills the place that the card has left, so the notebook stays where it was. */
  .afloat {
    --left-by-card: var(--card-height);
  }
}

/* The keyboard's focus is scrolled clear of the screen's foot, where the card or Shove! may be. In
   the notebook that's so even with no card, since Enter can open one. */
:global(:root:has(.notebook :focus-visible)),
:global(:root:has(.chosen):has(.zoom:focus-visible, .timeline :focus-visible)) {
  --covered-foot: calc(var(--tallest-card) + 0.5rem);
}

:global(:root),
:global(.stage) {
  scroll-padding-bottom: var(--covered-foot);
}

/* These are still given the whole screen when they're brought into view. */
:global(.stage),
:global(#map) {
  scroll-margin-bottom: calc(-1 * var(--covered-foot));
}
