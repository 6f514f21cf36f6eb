select { width: auto }

.stage {
  display: flex;
  flex-wrap: wrap;
  gap: 1rem 2rem;
  max-height: 78vh;
  overflow: auto;
  padding: 0.75rem 1.25rem 1.25rem;
  border-radius: var(--radius);
  background: radial-gradient(color-mix(in srgb, var(--foreground) 12%, transparent) 1px, transparent 1.2px) 0 0 / 16px 16px,
    var(--mat);
}

figure { display: flex; flex: none; flex-direction: column; width: var(--width); margin: 0 }

/* The verdict has a line of its own, so that the column doesn't jump as it's dragged narrower. */
figcaption {
  display: grid;
  grid-template: 1.25rem 1.25rem / 1fr auto;
  align-items: baseline;
  white-space: nowrap;
  margin: 0;
  padding-bottom: 0.4rem;
  color: var(--foreground);
  font-size: 0.8125rem;

  .verdict { display: flex; gap: 0.5rem; grid-column: 1 / -1 }
  output { font-variant-numeric: tabular-nums }
}

.sheet {
  position: relative;
  flex: 1;
  min-height: 10rem;
  padding: 16px;
  border-radius: 8px;
  background: var(--paper);
  box-shadow: 0 1px 2px #0002, 0 6px 18px -8px #0003;
  font-size: var(--text-size);
  line-height: 1.8;
  white-space: pre-wrap;
  overflow-wrap: normal;
}

.untouched { box-shadow: none; background: color-mix(in srgb, var(--paper) 62%, var(--mat)) }

/* HTML collapses runs of spaces, and has a span that holds each name on one line, and one around
   each pair's space. */
.html .sheet { white-space: pre-line }
.html .sheet :global(:is(.name:not(.bare_name), .pair_space)) { white-space: nowrap }

/* A word's two end tags may come just before that space, and Chromium would break after them. */
.html .sheet :global(.pair_space)::before { content: "\2060" }

.handle {
  position: absolute;
  inset: 0 -14px 0 auto;
  width: 24px;
  border-radius: 8px;
  cursor: ew-resize;

  /* The grip stays near the top, where it can be seen however long the copy is. */
  &::after {
    content: "↔";
    position: absolute;
    top: min(50% - 22px, 8rem);
    left: 0;
    display: grid;
    place-content: center;
    width: 20px;
    height: 44px;
    border-radius: 10px;
    background: var(--primary);
    color: var(--primary-foreground);
    font-size: 13px;
    box-shadow: 0 1px 4px #0004;
  }

  &:hover, &.dragging { background: linear-gradient(var(--primary), var(--primary)) 9px 0 / 2px 100% no-repeat }
}

@media (width < 56rem) {
  h2 { flex-basis: 30% }
  .segmented { flex: 1 }
  .segmented button { flex: 1; padding-inline: 0.25rem }
  .stage { max-height: none; padding-inline: 0.5rem 1rem }
}

.unchecked { display: grid; gap: 0.25rem; overflow-wrap: anywhere }

.legend {
  display: flex;
  flex-wrap: wrap;
  gap: 0.35rem 1rem;
  margin: 0;
  padding: 0;
  color: var(--muted-foreground);
  font-size: 0.8125rem;
  list-style: none;

  li { margin: 0 }
  .hint { color: var(--foreground); font-weight: 600 }
  .tick { margin-inline: 0 0.15rem; background-position: center }
  .name, .unknown { padding-inline: 0.4em; border-radius: 4px; color: var(--foreground) }
}
