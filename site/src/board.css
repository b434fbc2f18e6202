.board {
  display: block;
  width: 100%;
  user-select: none;
}

.backdrop { fill: var(--gap-color) }

.choice {
  --edge: var(--line);
  --tint: var(--blank);
  --solid: var(--known);

  cursor: pointer;
  outline: none;
}

.pair { --solid: var(--pair); --tint: var(--pair-tint); --edge: var(--pair-edge) }
.trio { --solid: var(--trio); --tint: var(--trio-tint); --edge: var(--trio-edge) }

.disc {
  fill: var(--tint);
  stroke: var(--edge);
  stroke-width: 2;
  transition: fill 0.25s;
}

.known .disc { fill: var(--solid) }

.marker {
  fill: none;
  stroke: var(--foreground);
  stroke-width: 4;
  opacity: 0;
  pointer-events: none;
}

.choice:hover .marker { opacity: 0.25 }
.choice[aria-pressed="true"] .marker { opacity: 1 }
.choice:focus-visible .marker { opacity: 1; stroke-dasharray: 10 8 }

.ring {
  fill: none;
  stroke: var(--edge);
  stroke-width: 16;
  transition: stroke 0.25s;
}

text {
  fill: var(--foreground);
  font-family: var(--font-math);
  font-variant-numeric: lining-nums;
  pointer-events: none;
  text-anchor: middle;
  text-rendering: geometricPrecision;
}

.letter { font-size: 50px; font-style: italic; opacity: 0.8 }
.bend { font-size: 84px; opacity: 0.62 }
.known .bend { opacity: 1 }
.given .bend { font-weight: 700 }
.caption { fill: var(--muted-foreground); font-size: 30px; font-style: italic }

.solved .choice { pointer-events: none }

@media (prefers-reduced-motion: no-preference) {
  .board:not(.solved) .known:not(.given) .bend { animation: land 0.45s ease-out }
}

@keyframes land {
  from { opacity: 0; scale: 1.6 }
}
