.shelf { width: min(48rem, 100vw - 1.5rem); max-width: none }

header { display: flex; flex-wrap: nowrap; align-items: center; justify-content: space-between }
h2 { margin: 0; font-size: 1.5rem }
h3 { margin: 0; font-size: 1.2rem }
p { margin: 0 0 0.6rem }

.tiles { display: grid; grid-template-columns: repeat(8, 1fr); gap: 0.8rem }

.fresh { display: grid; gap: 1rem; margin-top: 1rem }

.tile {
  position: relative;
  display: block;
  height: auto;
  padding: 0;
  border-radius: 50%;
  transition: scale 0.15s;
}

.tile:hover { scale: 1.06 }
.tile[aria-current="true"] { box-shadow: 0 0 0 2px var(--background), 0 0 0 4px var(--pair-edge) }

.thumbnail { display: block; width: 100%; height: auto }
.backdrop { fill: var(--gap-color) }

.cover {
  display: grid;
  place-items: center;
  aspect-ratio: 1;
  border: 1px dashed var(--line);
  border-radius: 50%;
  font: 1.5rem var(--font-math);
}

.cover.started { border-style: solid; background: var(--trio-tint) }

.tag {
  position: absolute;
  bottom: -0.3rem;
  left: -0.3rem;
  min-width: 1.5rem;
  padding: 0 0.3rem;
  border: 1px solid var(--line);
  border-radius: 0.75rem;
  background: var(--blank);
  font: 1rem / 1.4rem var(--font-math);
  text-align: center;
}

.star { position: absolute; top: -0.3rem; right: -0.3rem; color: var(--trio-edge) }
.star :global(svg) { fill: currentColor }

/* The look gives the open puzzle's tile the theme's color for selected text. */
@media (forced-colors: active) {
  .tile[aria-current="true"] :is(.cover, .tag) { background: Highlight }
}

@media (max-width: 36rem) {
  .tiles { grid-template-columns: repeat(4, 1fr) }
}
