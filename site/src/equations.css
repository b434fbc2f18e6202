.pair { --solid: var(--pair); --tint: var(--pair-tint); --edge: var(--pair-edge) }
.trio { --solid: var(--trio); --tint: var(--trio-tint); --edge: var(--trio-edge) }

.rule { margin: 0; font: 1.2rem / 1.5 var(--font-math) }
.rule b { padding: 0 0.45em 0.08em; border-radius: 1em; background: var(--solid) }

section { display: grid; gap: 0.3rem }
h3 { margin: 0; font-size: 1.15rem }
.advice { margin: -0.25rem 0 0.25rem; font-size: 0.93em }

.line { display: flex; align-items: center; gap: 0.25rem }

.equation {
  flex: 1;
  padding: 0.45rem 0.5rem;
  border: 1px solid transparent;
  border-radius: 0.6rem;
  font: clamp(0.9rem, 4.1vw, 1.2rem) var(--font-math);
  text-align: start;
}

.equation[aria-current="true"] { border-color: var(--line); background: var(--blank) }

.term {
  display: inline-block;
  min-width: 1.75em;
  padding-inline: 0.25em;
  border: 1px solid transparent;
  border-radius: 1em;
  background: var(--solid);
  line-height: 1.65;
  text-align: center;
}

.term.blank { border: 1px dashed var(--edge); background: var(--tint) }

.pin { flex: none; color: var(--muted-foreground) }
.pin[aria-pressed="true"] { color: var(--foreground) }
.pin[aria-pressed="true"] :global(svg) { fill: currentColor }

/* The look gives these the theme's colors for a selection, which can't be mixed with ours. */
@media (forced-colors: active) {
  .equation[aria-current="true"], .pin[aria-pressed="true"] {
    background: Highlight;
    color: HighlightText;
  }

  .term, .term.blank { border-color: currentColor; background: none }
}

/* On a phone, the equations go right under the drawing. */
@media (max-width: 56rem) {
  .rule { order: 1; font-size: 1.1rem }
}
