@import "stet/look";

@palette { color: #b8392a; gray: warm }

:root {
  --radius: 12px;
  --font-heading: "Iowan Old Style", "Palatino Linotype", Palatino, Georgia, "Liberation Serif", serif;

  --ink: #33201a;
  --faded-ink: #6f5647;
  --paper: #fff8e8;
  --paper-edge: #dcc497;
  --vermilion: #b8392a;
  --jade: #17735a;
  --gold: #f3b632;
  --magic: #6d3fb0;
  --paper-shadow: 0 6px 22px rgb(40 60 60 / 0.22);
}

/* The look's buttons are gray, which is cold beside the paper. */
:root, .light {
  --secondary: light-dark(#f8e9c4, #2b2118);
  --muted: light-dark(#f9ecd0, #2b2118);
  --accent: light-dark(#f8e9c4, #2b2118);
}

body {
  background: #cfe0d2;
  color: var(--ink);
}

@media (prefers-reduced-motion: reduce) {
  *, *::before, *::after {
    animation-duration: 0s !important;
    animation-delay: 0s !important;
    transition-duration: 0s !important;
  }
}
