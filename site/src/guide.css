.guide { width: min(44rem, 100vw - 1.5rem); max-width: none }

header { display: flex; align-items: center; justify-content: space-between }
h2 { margin: 0; font-size: 1.5rem }
h3 { margin: 0; font-size: 1.15rem }
p { margin: 0 0 0.5rem }

.opening {
  display: flex;
  flex-wrap: wrap;
  align-items: center;
  justify-content: center;
  gap: 1rem 1.75rem;
}

.opening div { flex: 1 1 16rem }

.techniques {
  display: grid;
  grid-template-columns: repeat(auto-fit, minmax(12rem, 1fr));
  gap: 0.75rem;
  margin-top: 0.75rem;
}

.sum { font: 1.2rem / 1.4 var(--font-math) }

svg { width: 12rem }
.rim { fill: var(--gap-color); stroke: var(--trio-edge); stroke-width: 3 }
.pair { fill: var(--pair) }
.trio { fill: var(--trio) }
text { fill: var(--foreground); font: 15px var(--font-math); text-anchor: middle }
