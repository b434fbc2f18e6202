.hint {
  display: grid;
  gap: 0.4rem;
  padding: 0.7rem 0.7rem 0.8rem;
  border-radius: 0.8rem;
  background: color-mix(in srgb, var(--known) 45%, transparent);
}

header { display: flex; align-items: center; justify-content: space-between; gap: 0.5rem }
header button { flex: none }
h3 { margin: 0; font-size: 1.1rem }
p { margin: 0 }

.words { font-size: 0.93em }
.working { padding-left: 1.25rem; font: 1.2rem / 1.45 var(--font-math) }
.answer { font-weight: 700 }
.more { justify-self: start; margin-top: 0.2rem }
