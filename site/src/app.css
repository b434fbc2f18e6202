.app {
  --stage-size: clamp(22rem, 100dvh - 7rem, 62rem);

  max-width: calc(var(--stage-size) + 33rem);
  margin-inline: auto;
  padding: 0 1.5rem 1rem;
}

.masthead {
  display: flex;
  align-items: center;
  gap: 0.25rem;
  min-height: 4rem;
  margin-bottom: 1.25rem;
  border-bottom: 1px solid var(--border);
}

h1 { margin: 0 auto 0 0; font-size: 1.5rem; font-weight: 400; font-style: italic }

main {
  display: grid;
  grid-template: "stage heading" auto "stage panel" 1fr / minmax(0, 1fr) 27rem;
  gap: 1rem 3rem;
  align-items: start;
}

.stage { grid-area: stage; position: sticky; top: 1rem }

/* In a row, the zoom buttons would cover circles on a phone. In an L, they fit the corner. */
.stage :global(div:has(> button)) {
  display: grid;
  grid-template-columns: auto auto;
  right: 0;
  bottom: 0;
  gap: 2px;

  /* The L's empty corner lies over the packing, so taps have to pass through it. */
  pointer-events: none;
}

.stage :global(button) { pointer-events: auto }
.stage :global(button:first-of-type) { grid-column: 2 }

.panel { grid-area: panel; display: flex; flex-direction: column; gap: 0.9rem }

.heading {
  grid-area: heading;
  display: grid;
  grid-template-columns: 1fr auto;
  align-items: baseline;
}

h2 { margin: 0; font-size: 1.9rem }

.chapter {
  margin-left: 0.4rem;
  color: var(--muted-foreground);
  font-size: 0.62em;
  font-style: italic;
  font-weight: 400;
}

.remaining { margin: 0; color: var(--muted-foreground) }
.chapter, .remaining { white-space: nowrap }

#link-message { grid-column: 1 / -1; margin: 0; color: var(--wrong) }
#link-message.good { color: var(--right) }

@media (max-width: 56rem) {
  .app { max-width: 36rem; padding: 0 0.75rem }
  .masthead { min-height: 3rem; margin-bottom: 0.5rem }
  h1 { font-size: 1.15rem }
  h2 { font-size: 1.35rem }
  main { grid-template: "heading" "stage" "panel" / minmax(0, 1fr); gap: 0.5rem }
  .stage { position: relative; top: 0 }
}
