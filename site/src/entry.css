.entry { display: grid; gap: 0.4rem; max-width: none }

.answer { display: flex; align-items: center; gap: 0.5rem }
.answer :global(button) { height: 2.9rem; padding-inline: 1rem }

.name, input { font: 1.7rem var(--font-math) }
.name { flex: none; width: 2.9rem; white-space: nowrap }
input { flex: 1; width: 0; min-width: 0; height: 2.9rem }

#reply { min-height: 1.5em; margin: 0; color: var(--wrong); font-size: 0.93em }
#reply.good { color: var(--right) }
