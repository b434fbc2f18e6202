.board {
  display: block;
  width: 100%;
  user-select: none;
}

.backdrop { fill: var(--gap-color) }

.choice {
  --edge: var(--line);
  --tint: var(--blank);
  --solid: var(--known);
}

.disc {
  fill: var(--tint);
  stroke: var(--edge);
  stroke-width: 2;
  transition: fill 0.25s;
}

.known .disc { fill: var(--solid) }

.ring {
  fill: none;
  stroke: var(--edge);
  stroke-width: 16;
  transition: stroke 0.25s;
}

text {
  fill: var(--foreground);
  font-family: var(--font-math);
  font-variant-numeric: lining-nums;
  text-anchor: middle;
  text-rendering: geometricPrecision;
}

.letter { font-size: 50px; font-style: italic; opacity: 0.8 }
.bend { font-size: 84px; opacity: 0.62 }
.known .bend { opacity: 1 }
.given .bend { font-weight: 700 }
