@import "stet/look";

@palette { color: #2747b8; gray: warm }

:root {
  --ink: #17205a;
  --soft-ink: #555a82;
  --wall: #faf1d8;
  --paper: #fffdf5;
  --sunlight: #ffd93b;
  --shadow: #3358d4;
  --alarm: #c9182b;
  --spotlight: #ff5cb8;
  --radius: 10px;
  --font-heading: "Iowan Old Style", "Palatino Linotype", Palatino, Georgia, serif;
}

body {
  background: var(--wall);
  color: var(--ink);
}

dialog {
  background: var(--paper);
  color: var(--ink);
}

@media (width < 20rem) {
  dialog {
    padding-inline: 0.6rem;
    overflow-wrap: anywhere;
  }

  dialog button { white-space: normal }
}

/* The scene is painted twice, once in each of these two sets of colors. */
:root {
  --glass: var(--sunlight);
  --rooftops: #fbc92c;
  --ledge: #fff3b8;
}

.side-you {
  --accent: #c4410f;
  --leaf: #4cb81e;
  --vein: #c9f07a;
  --stem: #2f8f22;
  --clay: #f0703a;
  --rim: #d9531e;
}

.side-computer {
  --accent: #7c2470;
  --leaf: #14753a;
  --vein: #58b07c;
  --stem: #7c2470;
  --clay: #fffdf5;
  --rim: #7c2470;
}

.in-shade {
  --glass: var(--shadow);
  --rooftops: #2e51ca;
  --ledge: #6f8ff0;
}

.in-shade .side-you {
  --leaf: #43aeb0;
  --vein: #8ad8dc;
  --stem: #5cc0bb;
  --clay: #d06a6c;
  --rim: #b04d5e;
}

.in-shade .side-computer {
  --leaf: #0b2c55;
  --vein: #3c72a8;
  --stem: #2e1160;
  --clay: #b9c8fa;
  --rim: #44197a;
}

@media (prefers-reduced-motion: reduce) {
  * {
    animation: none !important;
    transition: none !important;
  }
}
