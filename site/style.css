@import "stet/look";

@palette { color: #e9b04a; gray: warm }

:root {
  --font-heading: "Iowan Old Style", "Palatino Linotype", Palatino, Georgia, "Liberation Serif", serif;
  --left-foot: #f5b83d;
  --right-foot: #6cc5e0;
  --cream: #f6ead0;
  --faint: #b9a98c;
  --panel: #241a13;
  --edge: #453322;
}

body { background: #17100b; color: var(--cream) }

/* Whatever stands for one of his feet takes the color of that clog. */
.left { --foot: var(--left-foot) }
.right { --foot: var(--right-foot) }
