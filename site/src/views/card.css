.note {
  position: relative;
  display: flex;
  align-items: center;
  gap: 0.9rem;
  padding: 0.5rem 1rem;
  overflow-y: auto;
  outline: none;
}

.note > :global(svg) {
  flex: none;
  width: 5.5rem;
}

.note > div {
  margin-block: auto;
}

h2 {
  margin: 0 0 0.2rem;
  padding-right: 1.5rem;
  font: 700 1.25rem/1.2 var(--font-heading);
}

p {
  margin: 0;
  color: var(--mist);
  font-size: 0.85rem;
  line-height: 1.4;
}

.tip {
  color: var(--lava);
  font-size: 0.78rem;
}

.link {
  color: var(--lava);
  font: inherit;
}

.close {
  position: absolute;
  top: 0.4rem;
  right: 0.4rem;
}

/* On a phone the tree is far below the card's place, so a card that was asked for stays in view. */
@media (width < 56rem) {
  .chosen {
    position: fixed;
    z-index: 1;
    inset: auto 0 0;
    min-height: 7rem;
    border-top: 1px solid #1b3c55;
    background: var(--deep);
  }
}
