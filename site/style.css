@import "stet/look";

@palette { color: #2747b8; gray: warm }

/* A color that two rules share has its name here. */
:root {
  --ink: #17205a;
  --soft-ink: #555a82;
  --wall: #faf1d8;
  --paper: #fffdf5;
  --paper-edge: #e4d8b4;
  --faded-edge: #cfc3a0;
  --sunlight: #ffd93b;
  --pale-sunlight: #ffe680;
  --blaze: #f77f0e;
  --sun-track: #c97a08;
  --shadow: #3358d4;
  --pale-shadow: #d9e3ff;
  --your-color: #c4410f;
  --rival-color: #7c2470;
  --sugar: #8a5600;
  --caution: #b04a00;
  --alarm: #c9182b;
  --spotlight: #ff5cb8;
  --radius: 10px;
  --font-heading: "Iowan Old Style", "Palatino Linotype", Palatino, Georgia, serif;
}

body {
  background: var(--wall);
  color: var(--ink);
}

dialog {
  background: var(--paper);
  color: var(--ink);
}

@media (width < 20rem) {
  dialog {
    padding-inline: 0.6rem;
    overflow-wrap: anywhere;
  }

  dialog button { white-space: normal }
}

/* The yellow button of a tile, the shears or an opponent. */
.raised {
  display: grid;
  gap: 0;
  border: 2px solid var(--ink);
  border-radius: var(--radius);
  background: var(--pale-sunlight);
  box-shadow: 3px 3px 0 var(--shadow);
  color: var(--ink);
}

/* The scene is painted twice, once in each of these two sets of colors. */
:root {
  --glass: var(--sunlight);
  --rooftops: #fbc92c;
  --ledge: #fff3b8;
}

.side-you {
  --accent: var(--your-color);
  --leaf: #4cb81e;
  --vein: #c9f07a;
  --stem: #2f8f22;
  --clay: #f0703a;
  --rim: #d9531e;
}

.side-computer {
  --accent: var(--rival-color);
  --leaf: #14753a;
  --vein: #58b07c;
  --stem: var(--rival-color);
  --clay: var(--paper);
  --rim: var(--rival-color);
}

.in-shade {
  --glass: var(--shadow);
  --rooftops: #2e51ca;
  --ledge: #6f8ff0;
}

.in-shade .side-you {
  --leaf: #43aeb0;
  --vein: #8ad8dc;
  --stem: #5cc0bb;
  --clay: #d06a6c;
  --rim: #b04d5e;
}

.in-shade .side-computer {
  --leaf: #0b2c55;
  --vein: #3c72a8;
  --stem: #2e1160;
  --clay: #b9c8fa;
  --rim: #44197a;
}

@media (prefers-reduced-motion: reduce) {
  * {
    animation: none !important;
    transition: none !important;
  }
}
