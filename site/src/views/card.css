/* How the card looks. Where it sits is in ../card_place.css. */
.note {
  position: relative;
  display: flex;
  align-items: center;
  gap: 0.9rem;
  padding: 0.5rem 1rem;
  overflow-y: auto;
  outline: none;
}

.note > :global(svg),
.beside {
  flex: none;
  width: 5.5rem;
}

/* A species' portrait and its button are read after its words, and shown before them. */
.beside {
  display: grid;
  order: -1;
  gap: 0.2rem;
}

.beside button {
  margin-inline: -0.3rem;
  padding-inline: 0;
  background: #1b3c55;
  color: var(--foam);
  font-size: 0.78rem;
}

.beside:has(button) > :global(svg) {
  height: 4.5rem;
  justify-self: center;
}

.note > div {
  margin-block: auto;
}

h2 {
  margin: 0 0 0.2rem;
  padding-right: 1.5rem;
  font: 700 1.25rem/1.2 var(--font-heading);
}

p {
  margin: 0;
  color: var(--mist);
  font-size: 0.85rem;
  line-height: 1.4;
}

.tip {
  color: var(--lava);
  font-size: 0.78rem;
}

.link {
  color: var(--lava);
  font: inherit;
}

.close {
  position: absolute;
  top: 0.4rem;
  right: 0.4rem;
}

/* A species has the longest card, and beside the notebook its height is fixed. */
@media (width >= 56rem) {
  .note:has(.beside) p {
    font-size: 0.8rem;
    line-height: 1.3;
  }
}
