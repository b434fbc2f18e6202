.entry { position: relative; display: grid; gap: 0.4rem; max-width: none }

.answer { display: flex; flex-wrap: wrap; align-items: center; gap: 0.5rem }
.answer :global(button) { height: 2.9rem; padding-inline: 1rem }

.name, input { font: 1.7rem var(--font-math) }
.name { flex: none; width: 1.7em; white-space: nowrap }

/* It always has room for five characters, though a minus sign is wider than a digit. */
input { flex: 1 0 calc(6ch + 0.8em); width: 0; height: 2.9rem; padding-inline: 0.35em }

/* Everything else gives way, so that the row needn't wrap. */
@media (max-width: 23rem) {
  .answer { gap: 0.25rem }
  .answer :global(button) { flex-grow: 1; padding-inline: 0.4rem }
  .answer :global(svg) { display: none }
  .name, input { font-size: min(1.7rem, 8vw) }
}

/* This keeps the equations from jumping when a reply comes and goes. */
.reply-room { min-height: 1.4em }
#reply { margin: 0; color: var(--wrong); font-size: 0.93em }
#reply.good { color: var(--right) }

/* They float above the answer, so that no key moves when one appears. */
.notices { position: absolute; inset: auto 0.75rem 100% }

.notices :global([role]) {
  display: flex;
  align-items: center;
  justify-content: space-between;
  gap: 0.5rem;
  margin-bottom: 0.4rem;
  padding: 0.4rem 0.75rem;
  border: 1px solid var(--wrong);
  border-radius: 0.6rem;
  background: var(--blank);
}

.keypad {
  display: none;
  grid-template-columns: repeat(6, 1fr);
  gap: 0.3rem;
  margin: 0;
  padding: 0;
  border: 0;
}

.keypad button {
  min-width: 0;
  height: 2.6rem;
  padding: 0;
  font: 1.3rem var(--font-math);
  touch-action: manipulation;
}

@media (any-pointer: coarse) {
  .keypad { display: grid }
}

@media (max-width: 56rem) and (min-height: 36rem) {
  .entry {
    position: sticky;
    bottom: 0;
    z-index: 1; /* Otherwise anything that's dimmed, such as a disabled button, is drawn on top. */
    order: 2;
    gap: 0.2rem;
    margin-inline: -0.75rem;
    padding: 0.5rem 0.75rem;
    border-top: 1px solid var(--border);
    background: var(--background);
  }

  /* Whatever is scrolled to, or gets the focus, has to end up clear of the bar. */
  .entry ~ :global(* *) { scroll-margin-bottom: 12rem }
}
