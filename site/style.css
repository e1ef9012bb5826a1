@import "stet/look";

@palette { color: #b8392a; gray: warm }

/* The layout changes at these widths. A media query can't use a variable, so each sheet repeats
   those that it needs, and test/breakpoints.mjs checks that they agree with this list.

   83.75em  Above it, the header has room for the full-size title in one row.
   78.75em  Above it, the header has room for the tools' labels too, and the ledger is wider.
   68.75em  Above it, the header has room for full-size tabs and roles, and the prompt has room to
            give Take back a column of its own.
   56.25em  Above it, the ledger fits beside a clearing of about 36rem. Otherwise it goes below.
   40em     At or below it, the page is laid out for a phone, and clearing.stet seats the troop
            in a square.

   An em is usually 16px. A larger font gets the layout of a smaller window, which has room for it. */

:root {
  --radius: 12px;
  --font-heading: "Iowan Old Style", "Palatino Linotype", Palatino, Georgia, "Liberation Serif", serif;

  --ink: #33201a;
  --faded-ink: #6f5647;
  --paper: #fff8e8;
  --paper-edge: #dcc497;
  --vermilion: #b8392a;
  --jade: #17735a;
  --gold: #f3b632;
  --magic: #6d3fb0;
  --paper-shadow: 0 6px 22px rgb(40 60 60 / 0.22);
}

/* The look's buttons are gray, which is cold beside the paper. */
:root, .light {
  --secondary: light-dark(#f8e9c4, #2b2118);
  --muted: light-dark(#f9ecd0, #2b2118);
  --accent: light-dark(#f8e9c4, #2b2118);
}

body {
  background: #cfe0d2;
  color: var(--ink);
}

@media (prefers-reduced-motion: reduce) {
  *, *::before, *::after {
    animation-duration: 0s !important;
    animation-delay: 0s !important;
    transition-duration: 0s !important;
  }
}
