@import "stet/look";

@palette { color: #c8481c; gray: warm }

:root {
  --font-heading: "Iowan Old Style", "Palatino Linotype", Palatino, Georgia, "Liberation Serif", serif;
  --paper: #f8f2e4;
  --ink: #2b2620;
  --faded-ink: #675d4e;
  --rule: #ddd2b9;
  --deep: #071f33;
  --foam: #e6f3f7;
  --mist: #a3c3d1;
  --lava: #ffab5e;
  --bar-height: 3.1rem;
}

main {
  display: grid;
  grid-template: "stage title" auto "stage notebook" minmax(0, 1fr) / minmax(0, 1fr) 27rem;
  height: 100dvh;
}

.stage {
  grid-area: stage;
  display: flex;
  flex-direction: column;
  min-height: 0;
  overflow-y: auto;
  background: var(--deep);
  color: var(--foam);
}

/* The dial needs 240 pixels, so in a low window the stage scrolls. The map always fits the screen. */
.sea {
  position: relative;
  flex: 1;
  min-height: min(240px, 100svh);
  max-height: 100dvh;
}

.sea canvas {
  position: absolute;
  width: 100%;
  height: 100%;
}

.sea canvas.aiming {
  cursor: grab;
  touch-action: none;
}

.zoom {
  position: absolute;
  top: 0.75rem;
  right: 0.75rem;
  background: rgb(7 31 51 / 0.8);
  color: var(--foam);
}

.prompt {
  display: grid;
  place-content: center;
  min-height: var(--bar-height);
  margin: 0;
  padding: 0 1rem;
  color: var(--lava);
  font-weight: 600;
  text-align: center;
}

.notebook {
  grid-area: notebook;
  display: flex;
  flex-direction: column;
  gap: 0.7rem;
  min-height: 0;
  padding: 0.25rem 1.25rem 0.75rem;
  overflow-y: auto;
  background: var(--paper);
  color: var(--ink);
}

h1 {
  grid-area: title;
  margin: 0;
  padding: 1rem 1.25rem 0.4rem;
  background: var(--paper);
  color: var(--ink);
  font-size: 1.9rem;
  line-height: 1.1;
}

.intro {
  padding-bottom: 0.5rem;
  font: 1.05rem/1.4 var(--font-heading);
}

.shove-made {
  display: flex;
  align-items: center;
  gap: 0.3rem;
  color: var(--faded-ink);
}

.shove-made p {
  flex: 1;
  font-size: 0.82rem;
}

.shove-made button {
  flex: none;
}

.notebook :is(h2, p) {
  margin: 0;
}

.sheet {
  display: flex;
  flex: 1;
  flex-direction: column;
  min-height: 10rem;
  margin: 0;
  padding: 0;
  overflow-y: auto;
}

.notebook [role="tablist"] {
  flex: none;
  margin: -0.5rem 0 0;
  border-color: var(--rule);
}

.notebook h2 {
  font: 700 1.1rem/1.8 var(--font-heading);
}

/* Toasts go at the notebook's foot, and leave its right edge free for the goals' Aim buttons.
   However many there are, they stay below New shove. */
@media (width >= 56rem) {
  .toasts {
    --toasts-inset: auto 4rem 0 auto;
    max-width: 18.9rem;
    padding: 0.75rem;
    overflow-y: auto;

    /* The widget sets its own limit on the element. */
    max-height: calc(100dvh - 8.5rem) !important;
  }
}

@media (width < 72rem) {
  main {
    grid-template-columns: minmax(0, 1fr) 23rem;
  }
}

/* On a narrow screen the parts are stacked, and the page scrolls. */
@media (width < 56rem) {
  main {
    grid-template: "title" "stage" "notebook" / minmax(0, 1fr);
    height: auto;
  }

  h1 {
    padding: 0.6rem 1rem;
    font-size: 1.4rem;
  }

  .sea {
    flex: none;
    height: clamp(17rem, 56svh, 110vw);
  }

  /* This is below the title and the zoom button, which scrolling only takes farther up. */
  .toasts {
    --toasts-inset: 6.5rem auto auto 1rem;
  }

  /* Its last row can be scrolled clear of a long card. */
  .notebook {
    padding: 1rem 1rem var(--long-card-height);
  }

  .stage,
  .notebook,
  .sheet {
    overflow: visible;
  }
}
