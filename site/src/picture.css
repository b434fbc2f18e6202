circle { fill: var(--tone) }

text {
  fill: #1c1a17;
  font-family: var(--font-math);
  text-anchor: middle;
  text-rendering: geometricPrecision;
}

@media (prefers-reduced-motion: no-preference) {
  .extra { animation: appear 0.6s }
}

@keyframes appear {
  from { opacity: 0 }
}
