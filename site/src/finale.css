.finale { display: grid; gap: 1.1rem }
p { margin: 0 }
h3 { margin: 0 0 0.15rem; font-size: 1.15rem }

.score { display: flex; align-items: center; gap: 0.5rem; font: 1.35rem var(--font-math) }
.score:focus { outline: none }
.score :global(svg) { color: var(--trio-edge); fill: currentColor }

.slider {
  display: flex;
  align-items: center;
  gap: 0.75rem;
  margin-top: 0.5rem;
  font: italic 1.1rem var(--font-math);
}

.slider input { flex: 1; min-width: 0 }

.remainders {
  display: flex;
  flex-wrap: wrap;
  gap: 0.3rem;
  margin: 0.5rem 0 0;
  padding: 0;
  list-style: none;
}

.remainders li {
  width: 2.3rem;
  margin: 0;
  border-radius: 50%;
  background: var(--tone);
  color: #1c1a17;
  font: 1.15rem / 2.3rem var(--font-math);
  text-align: center;
}

.identity { margin: 0.3rem 0 0.3rem 1rem; font: 1.15rem var(--font-math) }
.next { height: 2.9rem }
