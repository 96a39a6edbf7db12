@import "stet/look";

@palette { color: #b92d1a; gray: warm; buttons: ink }

/* By day it's ink on a manual's cream paper, and in dark mode it's a blueprint. */
:root {
  --paper: light-dark(#faf6ea, #12243a);
  --shade: light-dark(#e3dcc8, #28415e);
  --ink: light-dark(#23221f, #e6edf5);
  --soft-ink: light-dark(#625d52, #a3b5ca);
  --red: light-dark(#b92d1a, #ff9580);
  --green: light-dark(#1a6b45, #74d6a4);
  --amber: light-dark(#8a5600, #f0bd5e);
  --highlighter: light-dark(#fbe68a, #33588a);

  --background: light-dark(#f2ecdb, #0d1b2d);
  --foreground: var(--ink);
  --muted-foreground: var(--soft-ink);
  --card: var(--paper);
  --popover: var(--paper);
  --border: light-dark(#d3cab2, #324c6b);

  --font-narrow: "Arial Narrow", "Liberation Sans Narrow", "Avenir Next Condensed", sans-serif-condensed, sans-serif;
  --font-serif: Charter, Georgia, "Liberation Serif", serif;
  --font-sans: "Helvetica Neue", Arial, "Liberation Sans", sans-serif;
  --font-heading: var(--font-narrow);
  --radius: 2px;
}

h1, h2, h3 { font-weight: 700; letter-spacing: 0.07em; text-transform: uppercase }
