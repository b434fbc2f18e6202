@import "stet/look";

@palette { color: #17707e; gray: warm }

:root {
  --font-math: "Iowan Old Style", "Palatino Linotype", Palatino, "Liberation Serif", serif;
  --font-heading: var(--font-math);
  --font-size: 15px;

  --background: light-dark(#faf6ee, #16171d);
  --secondary: var(--known);
  --popover: var(--blank);
  --card: var(--blank);
  --line: light-dark(#5c5548, #8f93a6);
  --gap-color: light-dark(#3a3731, #0b0c10);
  --blank: light-dark(#fffdf8, #1d1f27);
  --known: light-dark(#e2dac8, #3b3f4f);
  --right: light-dark(#1d6b3a, #7fd69c);
  --wrong: light-dark(#b02e1c, #ff9c8a);

  --pair: light-dark(#7cc7d2, #1c6a78);
  --pair-tint: light-dark(#d9f2f5, #142f37);
  --pair-edge: light-dark(#2f93a3, #55c3d4);
  --trio: light-dark(#f2bd62, #86591a);
  --trio-tint: light-dark(#fdeecb, #352a18);
  --trio-edge: light-dark(#d8962a, #e5a944);
}

h2, h3 { font-family: var(--font-math) }

/* One color for each remainder that a packing's bends can leave. */
.tone-0 { --tone: #f2b84b }
.tone-1 { --tone: #5fbcc8 }
.tone-2 { --tone: #ee8166 }
.tone-3 { --tone: #f4e7c8 }
.tone-4 { --tone: #93c47d }
.tone-5 { --tone: #b69ae0 }
.tone-6 { --tone: #f0a6b9 }
.tone-7 { --tone: #7fa3e6 }
